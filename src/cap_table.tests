import decimal

const header = "holder,kind,shares,exercise_price,face_value\n"
const full_header = "holder,kind,shares,exercise_price,face_value,preference,rank,cap\n"

fn refusal_of(text: Str) -> Text {
  _ = CapTable.read(text) catch e { return "{e}" }
  "accepted"
}

// Returns the message for a table whose third line is `row`.
fn refusal(row: Str) -> Text { refusal_of("{header}Ann,shares,1,,\n{row}\n") }

test "each kind of holding is read" {
  rows = "Ann,shares,1000,,\nBo,options,500,0.000001,\n\"Fund, LP\",bond,250,,5000.50\n"
  expect CapTable.read(header + rows).holdings == [
    Holding { holder: "Ann", security: :shares(1000) },
    Holding { holder: "Bo", security: :options(500, 0.000001) },
    Holding { holder: "Fund, LP", security: :bond(250, 5000.50) },
  ]
}

test "a spreadsheet's export is read" {
  text = "\u{feff}Note, Kind,Holder,Shares,Face_Value,Exercise_Price\r\n,,,,,\r\nx, shares , Ann ,7, ,\r\n"
  expect CapTable.read(text).holdings == [Holding { holder: "Ann", security: :shares(7) }]
}

test "a row needs a holder, and just the terms of its kind" {
  expect refusal(" ,shares,1,,") == "the holder is blank, on line 3"
  expect refusal(each("Bo,shares,1,2,", "Bo,shares,1,,2"))
    == "shares take no exercise_price or face_value, on line 3"
  expect refusal(each("Bo,options,1,,", "Bo,options,1,2,2"))
    == "options need an exercise_price, and take no face_value, on line 3"
  expect refusal(each("Bo,bond,1,,", "Bo,bond,1,2,2"))
    == "a bond needs a face_value, and takes no exercise_price, on line 3"
}

test "a number that doesn't fit is refused, and never rounded" {
  expect refusal("Bo,shares,0,,") == "shares: must be at least 1, on line 3"
  expect refusal("Bo,shares,1.5,,") == "shares: must be a whole number, on line 3"
  expect refusal("Bo,shares,9223372036854775808,,") == "shares: too large, on line 3"
  expect refusal("Bo,options,1,-1,") == "exercise_price: can't be negative, on line 3"
  expect refusal("Bo,bond,1,,-1") == "face_value: can't be negative, on line 3"
  expect refusal("Bo,bond,1,,1.001")
    == "face_value: must be a number with at most 2 decimal places, on line 3"
}

test "zeros after the last decimal place are allowed" {
  expect CapTable.read("{header}Ann,shares,1,,\nBo,bond,1,,250.000\n").holdings[1].security
    == :bond(1, 250)
}

test "an unknown kind or a short row is refused" {
  expect refusal("Bo,warrant,1,,")
    == "kind: must be one of the allowed values (shares, options, bond, preferred, participating), on line 3"
  expect refusal("Bo,shares,1")
    == "a row has a different number of cells than the header, on line 3"
}

test "a table needs ordinary shares" {
  expect CapTable.read(each("", header, "{header}Bo,options,1,2,\n")) fails NoShares {}
}

test "spaces around a quoted cell are ignored" {
  expect CapTable.read("{header} \"Fund, LP\" ,shares,\t\"7\",,\n").holdings
    == [Holding { holder: "Fund, LP", security: :shares(7) }]
}

test "a blank row of any width is ignored, above the headings too" {
  blank = each(" ", "\t", ",", ",,,,", " , ,,,,,") + each("\n", "\r\n")
  text = "{each("", "\u{feff}")}{blank}{header}{blank}Ann,shares,7,,\n{blank}"
  expect CapTable.read(text).holdings == [Holding { holder: "Ann", security: :shares(7) }]
}

test "a blank row is ignored even if its cells are in quotes" {
  blank = each("\"\",\"\",\"\",\"\",\"\"\n", "\"\"\n")
  expect refusal_of("{blank}{header}Ann,shares,7,,\n") == "accepted"
  expect refusal_of("{header}{blank}Ann,shares,7,,\n") == "accepted"
}

test "empty columns with no heading are ignored, even with spaces after the commas" {
  text = "holder, kind, shares, exercise_price, face_value, , \nAnn, shares, 7, , , , \n"
  expect refusal_of(text) == "accepted"
}

test "a no-break space beside a number is ignored" {
  expect refusal("Bo,shares,7\u{a0},,") == "accepted"
}

test "blank rows still count toward a line number" {
  expect refusal(" \n,\n\"\",,,,\n ,shares,1,,") == "the holder is blank, on line 6"
}

test "a cell of several lines is refused where it starts, even if it's blank" {
  rows = each("\"A \"\"\n, ,\nB\",shares,7,,\n ,", "\"\nB\no\n\",shares,1,,\n,shares,1,,", "\"\n\"")
  expect refusal(rows) == "a quote isn't closed, or its cell has a line break, on line 3"
}

test "a lone CR is ignored in a blank row, and never joins two rows or two digits" {
  expect refusal(each("\r", " ,\r,")) == "accepted"
  expect refusal("Bo,shares,1,,\rCy,shares,1,,")
    == "a row has a different number of cells than the header, on line 3"
  expect refusal("Bo,shares,1\r2,,") == "shares: must be a whole number, on line 3"
}

test "lines may all end in CR, or in CR CR LF" {
  text = "{header}Ann,shares,7,,\n".replace("\n", each("\r", "\r\r\n"))
  expect CapTable.read(text).holdings == [Holding { holder: "Ann", security: :shares(7) }]
}

test "a heading that's there twice is refused" {
  expect refusal_of("{header.trim()},{each("shares", " Shares", "note,note")}\n")
    == "two columns have the same name, on line 1"
}

test "a stray quote is refused" {
  expect CapTable.read("{header}Bo \"B,shares,1,,") fails csv.ParseError {
    line: 2,
    kind: :bare_quote,
  }

  expect CapTable.read("{header} \"Bo,shares,1,,\n,\n") fails BadLine {
    line: 2,
    reason: "a quote isn't closed, or its cell has a line break",
  }

  expect CapTable.read("{header}\"Bo\" B,shares,1,,") fails csv.ParseError {
    line: 2,
    kind: :text_after_quote,
  }
}

// Writes the rows that go below `full_header`.
fn rows_of(holdings: [Holding]) -> Text {
  var writer = csv.Writer.for_programs(',')
  for holding in holdings {
    terms: List<Text> = match holding.security {
      :shares(count) => ["shares", "{count}", "", "", "", "", ""]
      :options(count, exercise_price) => ["options", "{count}", "{exercise_price}", "", "", "", ""]
      :bond(count, face_value) => ["bond", "{count}", "", "{face_value}", "", "", ""]
      :preferred(count, preference) => {
        ["preferred", "{count}", "", "", "{preference.amount}", "{preference.rank}", ""]
      }
      :participating(count, preference) => {
        ["participating", "{count}", "", "", "{preference.amount}", "{preference.rank}", ""]
      }
      :participating_to_cap(count, CappedPreference { preference, cap }) => {
        ["participating", "{count}", "", "", "{preference.amount}", "{preference.rank}", "{cap}"]
      }
    }

    writer.write_row([holding.holder] + terms)
  }

  writer.take_text()
}

table Piece | text: Str {
  letter    | "x"
  space     | " "
  comma     | ","
  quote     | "\""
}

// Names are made of the characters that could make a cell run into the next one.
test "any holdings that are written out are read back" (
  first: ShareCount,
  others: List<(List<Piece>, Security)>,
) {
  holdings = [Holding { holder: "Ann", security: :shares(first) }]
    + others.map(((pieces, security)) => Holding {
      holder: "<{pieces.map(piece => piece.text).join("")}>",
      security,
    })

  expect CapTable.read(full_header + rows_of(holdings)).holdings == holdings
}

test "an exercise price with too many places is refused" {
  expect refusal("Bo,options,1,0.0000001,")
    == "exercise_price: must be a number with at most 6 decimal places, on line 3"
}

table Space | text: Str {
  nothing   | ""
  space     | " "
  tab       | "\t"
  no_break  | "\u{a0}"
}

// The ways to write a cell that don't change what it says.
data Style { before: Space, after: Space, is_quoted: Bool, is_set_off: Bool }

// How a row is written, and the blank rows above it, of any width.
data Layout { blank_rows: List<List<Style>>, styles: [Style; 7], is_cr_lf: Bool }

fn Style.write(self, cell: Str) -> Text {
  quote = if @is_quoted { "\"" } else { "" }
  gap = if @is_set_off { " " } else { "" }
  "{gap}{quote}{@before.text}{cell}{@after.text}{quote}{gap}"
}

fn Layout.write(self, cells: [Str; 7]) -> Text {
  ending = if @is_cr_lf { "\r\n" } else { "\n" }
  var rows = @blank_rows.map(styles => styles.map(style => style.write("")))
  rows.push(List.filled_by(7, i => @styles[i].write(cells[i])))
  rows.map(row => row.join(",") + ending).join("")
}

test "no layout changes what's read, or hides the line of a mistake" (layouts: [Layout; 4]) {
  text = layouts[0].write(["holder", "note", "kind", "shares", "exercise_price", "face_value", ""])
    + layouts[1].write(["Ann Lee", "note", "shares", "7", "", "", ""])
    + layouts[2].write(["Bo", "note", "options", "8", "0.5", "", ""])
  expect CapTable.read(text + layouts[3].write(["Cy", "", "bond", "9", "", "10", ""])).holdings == [
    Holding { holder: "Ann Lee", security: :shares(7) },
    Holding { holder: "Bo", security: :options(8, 0.5) },
    Holding { holder: "Cy", security: :bond(9, 10) },
  ]

  // A row that has anything in it is never taken for a blank one.
  bad = text + layouts[3].write(["", "", "bond", "9", "", "10", ""])
  expect refusal_of(bad) == "the holder is blank, on line {bad.count("\n")}"
}

// The same as `refusal`, for a table that has every column.
fn full_refusal(row: Str) -> Text { refusal_of("{full_header}Ann,shares,1,,,,,\n{row}\n") }

test "preferred shares need a preference and a rank, and take no other terms" {
  row = "Bo,{each("preferred", "participating")},1"
  expect full_refusal("{row},,,0,1,") == "accepted"
  expect full_refusal("{row},,,,1,")
    == "preferred and participating rows need a preference, on line 3"
  expect full_refusal("{row},,,5,,") == "preferred and participating rows need a rank, on line 3"
  expect full_refusal("{row},0,,5,1,") == "only options take an exercise_price, on line 3"
  expect full_refusal("{row},,0,5,1,") == "only a bond takes a face_value, on line 3"
}

test "the other kinds take no preference or rank" {
  row = each("Bo,shares,1,,", "Bo,options,1,2,", "Bo,bond,1,,2")
  expect full_refusal("{row},0,,")
    == "only preferred and participating rows take a preference, on line 3"
  expect full_refusal("{row},,1,") == "only preferred and participating rows take a rank, on line 3"
}

test "a row with several wrong terms is refused for just one" {
  expect full_refusal("Bo,shares,1,2,3,5,1,9")
    == "only preferred and participating rows take a preference, on line 3"
  expect full_refusal("Bo,options,1,,3,,1,9")
    == "only preferred and participating rows take a rank, on line 3"
  expect full_refusal("Bo,{each("bond", "preferred")},1,2,,,,9")
    == "only participating rows take a cap, on line 3"
  expect full_refusal("Bo,preferred,1,2,3,,,") == "only options take an exercise_price, on line 3"
  expect full_refusal("Bo,participating,1,,3,,,") == "only a bond takes a face_value, on line 3"
}

test "a preference is an amount, and a rank is a whole number from 1 up" {
  expect full_refusal("Bo,preferred,1,,,-1,1,") == "preference: can't be negative, on line 3"
  expect full_refusal("Bo,preferred,1,,,1.001,1,")
    == "preference: must be a number with at most 2 decimal places, on line 3"
  expect full_refusal("Bo,preferred,1,,,5,{each(0, -1)},") == "rank: must be at least 1, on line 3"
  expect full_refusal("Bo,preferred,1,,,5,{each("1.5", "A")},")
    == "rank: must be a whole number, on line 3"
  expect full_refusal("Bo,preferred,1,,,5,9223372036854775808,") == "rank: too large, on line 3"
}

test "a cap is for participating rows alone, and is at least the preference" {
  expect full_refusal("Bo,participating,1,,,500,1,500") == "accepted"
  expect full_refusal("Bo,participating,1,,,500,1,{each("499.99", "0")}")
    == "the cap can't be less than the preference, on line 3"
  expect full_refusal("Bo,participating,1,,,0,1,-1") == "cap: can't be negative, on line 3"
  expect full_refusal("Bo,participating,1,,,0,1,1.001")
    == "cap: must be a number with at most 2 decimal places, on line 3"

  row = each("Bo,shares,1,,,,", "Bo,options,1,2,,,", "Bo,bond,1,,2,,", "Bo,preferred,1,,,5,1")
  expect full_refusal("{row},9") == "only participating rows take a cap, on line 3"
}

test "a column for preferred shares that's left out counts as empty" {
  expect refusal("Bo,preferred,1,,")
    == "preferred and participating rows need a preference, on line 3"
  expect refusal_of("{header.trim()},preference\nAnn,shares,300,,,\nFund,preferred,100,,,500\n")
    == "preferred and participating rows need a rank, on line 3"
}

test "no other column can be left out" {
  expect refusal_of("holder,kind,shares,exercise_price\nAnn,shares,1,\n")
    == "face_value: there's no column with this name, on line 2"
}

test "preferred shares don't stand in for ordinary ones" {
  expect CapTable.read(
    "{full_header}Bo,{each("preferred", "participating")},1,,,5,1,\n"
  ) fails NoShares {}
}

// A table may be refused for a heading, but it's never read as a different deal.
test "no term of a holding is lost when its column has another heading" (others: List<Security>) {
  holdings = [Holding { holder: "Ann", security: :shares(1) }]
    + others.map(security => Holding { holder: "Bo", security })
  var headings = full_header.trim().split(',').map(heading => copy heading)
  column = each(0..8)
  headings[column] = each("{headings[column]} ($)", "")

  table = CapTable.read("{headings.join(",")}\n{rows_of(holdings)}") catch _ { return }
  expect table.holdings == holdings
}

// Lines as a person might type them, below headings that end in `note`.
table TypedLine | text: Str                                 | leaves_quote_open: Bool {
  blank         | ""                                        | false
  plain         | `Bo,shares,2,,,x`                         | false
  quoted        | `"Lee, Ann",shares,3,,,"the ""A"" class"` | false
  ditto_holder  | `",shares,4,,,`                           | true
  ditto_note    | `Cy,shares,5,,, "`                        | true
  ditto_alone   | `"`                                       | true
  half_a_note   | `"Di",shares,6,,,"the ""A""`              | true
}

test "each line is blank or one holding, or else its open quote is refused" (
  typed: List<TypedLine>,
) {
  lines = ["{header.trim()},note", "Ann,shares,1,,,"] + typed.map(line => copy line.text)
  text = "{lines.join("\n")}\n".replace("\n", each("\n", "\r\n", "\r"))
  if typed.find_where(line => line.leaves_quote_open) is some(at) {
    expect refusal_of(text)
      == "a quote isn't closed, or its cell has a line break, on line {at + 3}"
  } else {
    expect CapTable.read(text).holdings.size == 1 + typed.count(line => line is not :blank)
  }
}

test "no cell or heading may have a line break, whatever the other lines end in" {
  var rows = [
    header.trim().split(',').list() + ["note", ""],
    ["Ann", "shares", "1", "", "", "", ""],
  ].map(row => row.map(cell => copy cell))
  row = each(0, 1)
  column = each(0..7)
  rows[row][column] = "\"{rows[row][column]}{each("\n", "\r\n", "\r")}\""

  ending = each("\n", "\r\n", "\r")
  expect refusal_of(ending + rows.map(cells => cells.join(",")).join(ending))
    == "a quote isn't closed, or its cell has a line break, on line {row + 2}"
}

// A column that the command has no use for, with its heading and then its cell in each of two rows.
data SpareColumn { place: Place, is_filled: [Bool; 3], styles: [Style; 3] }
type Place = Int where 0 <= it <= 5

test "a spare column is ignored, unless it has a filled cell and no heading" (
  columns: List<SpareColumn>,
) {
  var rows = [header.trim(), "Ann,shares,7,,", "Bo,bond,9,,10"].map(
    line => line.split(',').map(cell => copy cell)
  )
  for number, column in columns {
    for i in 0..3 {
      cell = if column.is_filled[i] { "{number}" } else { "" }
      rows[i].insert(column.place, column.styles[i].write(cell))
    }
  }

  text = rows.map(row => row.join(",")).join("\n")
  unheaded = columns.filter(column => not column.is_filled[0])
  if [1, 2].first_where(i => unheaded.any(column => column.is_filled[i])) is some(i) {
    expect refusal_of(text) == "a cell is filled in under a blank heading, on line {i + 1}"
  } else {
    expect CapTable.read(text).holdings == [
      Holding { holder: "Ann", security: :shares(7) },
      Holding { holder: "Bo", security: :bond(9, 10) },
    ]
  }
}

test "a heading or a cell of only zero-width spaces is blank" {
  headings = "{header.trim()},\u{200b}\n"
  expect refusal_of("{headings}Ann,shares,7,,,\u{200b}\n") == "accepted"
  expect refusal_of("{headings}Ann,shares,7,,,000\n")
    == "a cell is filled in under a blank heading, on line 2"
}

test "a row of any kind is refused if it's called just Total, however that's written" (
  above: List<Security>,
  security: Security,
  is_capital: [Bool; 5],
  style: Style,
) {
  letters = List.filled_by(5, i => (if is_capital[i] { "TOTAL" } else { "total" })[i..i + 1])
  name = each("{letters.join("")}", "{letters.join("")} Capital", "Sub{letters.join("")}")
  holdings = above.map(held => Holding { holder: "Bo", security: held })
    + [Holding { holder: name, security }, Holding { holder: "Ann", security: :shares(1) }]
  text = full_header + rows_of(holdings).replace(name, style.write(name))

  if name.size == 5 {
    expect refusal_of(text)
      == "a row called Total isn't a holding, so leave it out, on line {above.size + 2}"
  } else {
    expect CapTable.read(text).holdings == holdings
  }
}

// Each column of numbers, in a row that has # for its cell.
table NumberColumn | places: decimal.Places | row: Str {
  shares           | 0                      | "Bo,shares,#,,,,,"
  exercise_price   | 6                      | "Bo,options,1,#,,,,"
  face_value       | 2                      | "Bo,bond,1,,#,,,"
  preference       | 2                      | "Bo,preferred,1,,,#,1,"
  rank             | 0                      | "Bo,preferred,1,,,5,#,"
  cap              | 2                      | "Bo,participating,1,,,0,1,#"
}

fn NumberColumn.refusal(self, number: Str) -> Text { full_refusal(@row.replace("#", number)) }

// Every limit is 2^63 - 1 of the column's smallest unit.
test "a number in any column is too large just when it's above its limit" (gap: u32, digits: u8) {
  column = each(NumberColumn.all)
  limit: i128 = 9_223_372_036_854_775_807
  expect column.refusal(decimal.text(limit - gap, column.places)) == "accepted"

  above = decimal.text(limit + 1 + gap, column.places)
  expect column.refusal(each("{above}", "+00{above}", "{"9".repeat(digits)}{above}"))
    == "{column.name}: too large, on line 3"
}

test "a number that's bad in another way isn't called too large" {
  column = each(NumberColumn.all)
  message = column.refusal(each("1.0000001", "-99999999999999999999", "1e3", "1e30", "x"))
  expect message.starts_with("{column.name}: must be a ")
}

fn securities_in(text: Str) -> List<Security> { CapTable.read(text).securities() }

test "slips that can't be told from what was meant are taken as written" {
  ann = "Ann,shares,7,,"
  expect securities_in("{header}{ann}\n{each("Ann", "Sum", "Grand total")},shares,7,,\n")
    == [:shares(7), :shares(7)]
  expect securities_in("{header.trim()},note\n{ann},\nBo,bond,1,,30,000\n")[1] == :bond(1, 30)
  expect securities_in("{header}{ann}\nBo,bond,1,,30000\n".trim_suffix("0\n"))[1] == :bond(1, 3000)

  caps_elsewhere = "{full_header.trim()},Cap ($)\n{ann},,,,\nBo,participating,1,,,5,1,,9\n"
  expect securities_in(caps_elsewhere)[1] == :participating(1, Preference { amount: 5, rank: 1 })
}
