// These read whole cap tables, so that they show what a layout does to the holdings.
import ./cap_table { CapTable, Holding, header, refusal, short_table }

// ## Spaces and line endings

test "a spreadsheet's export is read" {
  text = "\u{feff}Note, Kind,Holder,Shares,Face_Value,Exercise_Price\r\n,,,,,\r\nx, shares , Ann ,7, ,\r\n"
  expect CapTable.read(text).holdings == [Holding { holder: "Ann", security: :shares(7) }]
}

test "a no-break space beside a number is ignored" {
  expect refusal(short_table("Bo,shares,7\u{a0},,")) == "accepted"
}

test "a lone CR is ignored in a blank row, and never joins two rows or two digits" {
  expect refusal(short_table(each("\r", " ,\r,"))) == "accepted"
  expect refusal(short_table("Bo,shares,1,,\rCy,shares,1,,"))
    == "a row has a different number of cells than the header, on line 3"
  expect refusal(short_table("Bo,shares,1\r2,,")) == "shares: must be a whole number, on line 3"
}

test "lines may all end in CR, or in CR CR LF" {
  text = "{header}Ann,shares,7,,\n".replace("\n", each("\r", "\r\r\n"))
  expect CapTable.read(text).holdings == [Holding { holder: "Ann", security: :shares(7) }]
}

// ## Blank rows

test "a blank row of any width is ignored, above the headings too" {
  blank = each(" ", "\t", ",", ",,,,", " , ,,,,,") + each("\n", "\r\n")
  text = "{each("", "\u{feff}")}{blank}{header}{blank}Ann,shares,7,,\n{blank}"
  expect CapTable.read(text).holdings == [Holding { holder: "Ann", security: :shares(7) }]
}

test "a blank row is ignored even if its cells are in quotes" {
  blank = each("\"\",\"\",\"\",\"\",\"\"\n", "\"\"\n")
  expect refusal("{blank}{header}Ann,shares,7,,\n") == "accepted"
  expect refusal("{header}{blank}Ann,shares,7,,\n") == "accepted"
}

test "blank rows still count toward a line number" {
  expect refusal(short_table(" \n,\n\"\",,,,\n ,shares,1,,")) == "the holder is blank, on line 6"
}

// ## Quotes

test "spaces around a quoted cell are ignored" {
  expect CapTable.read("{header} \"Fund, LP\" ,shares,\t\"7\",,\n").holdings
    == [Holding { holder: "Fund, LP", security: :shares(7) }]
}

test "a stray quote is refused" {
  expect CapTable.read("{header}Bo \"B,shares,1,,") fails csv.ParseError {
    line: 2,
    kind: :bare_quote,
  }

  expect CapTable.read("{header} \"Bo,shares,1,,\n,\n") fails BadLine {
    line: 2,
    reason: "a quote isn't closed, or its cell has a line break",
  }

  expect CapTable.read("{header}\"Bo\" B,shares,1,,") fails csv.ParseError {
    line: 2,
    kind: :text_after_quote,
  }
}

test "a cell of several lines is refused where it starts, even if it's blank" {
  rows = each("\"A \"\"\n, ,\nB\",shares,7,,\n ,", "\"\nB\no\n\",shares,1,,\n,shares,1,,", "\"\n\"")
  expect refusal(short_table(rows))
    == "a quote isn't closed, or its cell has a line break, on line 3"
}

test "no cell or heading may have a line break, whatever the other lines end in" {
  var rows = [
    header.trim().split(',').list() + ["note", ""],
    ["Ann", "shares", "1", "", "", "", ""],
  ].map(row => row.map(cell => copy cell))
  row = each(0, 1)
  column = each(0..7)
  rows[row][column] = "\"{rows[row][column]}{each("\n", "\r\n", "\r")}\""

  ending = each("\n", "\r\n", "\r")
  expect refusal(ending + rows.map(cells => cells.join(",")).join(ending))
    == "a quote isn't closed, or its cell has a line break, on line {row + 2}"
}

// Lines as a person might type them, below headings that end in `note`.
table TypedLine | text: Str                                 | leaves_quote_open: Bool {
  blank         | ""                                        | false
  plain         | `Bo,shares,2,,,x`                         | false
  quoted        | `"Lee, Ann",shares,3,,,"the ""A"" class"` | false
  ditto_holder  | `",shares,4,,,`                           | true
  ditto_note    | `Cy,shares,5,,, "`                        | true
  ditto_alone   | `"`                                       | true
  half_a_note   | `"Di",shares,6,,,"the ""A""`              | true
}

test "each line is blank or one holding, or else its open quote is refused" (
  typed: List<TypedLine>,
) {
  lines = ["{header.trim()},note", "Ann,shares,1,,,"] + typed.map(line => copy line.text)
  text = "{lines.join("\n")}\n".replace("\n", each("\n", "\r\n", "\r"))
  if typed.find_where(line => line.leaves_quote_open) is some(at) {
    expect refusal(text) == "a quote isn't closed, or its cell has a line break, on line {at + 3}"
  } else {
    expect CapTable.read(text).holdings.size == 1 + typed.count(line => line is not :blank)
  }
}

// ## Any layout

pub table Space | text: Str {
  nothing       | ""
  space         | " "
  tab           | "\t"
  no_break      | "\u{a0}"
}

// The ways to write a cell that don't change what it says.
pub data Style { before: Space, after: Space, is_quoted: Bool, is_set_off: Bool }

// How a row is written, and the blank rows above it, of any width.
data Layout { blank_rows: List<List<Style>>, styles: [Style; 7], is_cr_lf: Bool }

pub fn Style.write(self, cell: Str) -> Text {
  quote = if @is_quoted { "\"" } else { "" }
  gap = if @is_set_off { " " } else { "" }
  "{gap}{quote}{@before.text}{cell}{@after.text}{quote}{gap}"
}

fn Layout.write(self, cells: [Str; 7]) -> Text {
  ending = if @is_cr_lf { "\r\n" } else { "\n" }
  var rows = @blank_rows.map(styles => styles.map(style => style.write("")))
  rows.push(List.filled_by(7, i => @styles[i].write(cells[i])))
  rows.map(row => row.join(",") + ending).join("")
}

test "no layout changes what's read, or hides the line of a mistake" (layouts: [Layout; 4]) {
  text = layouts[0].write(["holder", "note", "kind", "shares", "exercise_price", "face_value", ""])
    + layouts[1].write(["Ann Lee", "note", "shares", "7", "", "", ""])
    + layouts[2].write(["Bo", "note", "options", "8", "0.5", "", ""])
  expect CapTable.read(text + layouts[3].write(["Cy", "", "bond", "9", "", "10", ""])).holdings == [
    Holding { holder: "Ann Lee", security: :shares(7) },
    Holding { holder: "Bo", security: :options(8, 0.5) },
    Holding { holder: "Cy", security: :bond(9, 10) },
  ]

  // A row that has anything in it is never taken for a blank one.
  bad = text + layouts[3].write(["", "", "bond", "9", "", "10", ""])
  expect refusal(bad) == "the holder is blank, on line {bad.count("\n")}"
}

// ## Headings

test "a heading that's there twice is refused" {
  expect refusal("{header.trim()},{each("shares", " Shares", "note,note")}\n")
    == "two columns have the same name, on line 1"
}

test "empty columns with no heading are ignored, even with spaces after the commas" {
  text = "holder, kind, shares, exercise_price, face_value, , \nAnn, shares, 7, , , , \n"
  expect refusal(text) == "accepted"
}

test "a heading or a cell of only zero-width spaces is blank" {
  headings = "{header.trim()},\u{200b}\n"
  expect refusal("{headings}Ann,shares,7,,,\u{200b}\n") == "accepted"
  expect refusal("{headings}Ann,shares,7,,,000\n")
    == "a cell is filled in under a blank heading, on line 2"
}

// A column that the command has no use for, with its heading and then its cell in each of two rows.
data SpareColumn { place: Place, is_filled: [Bool; 3], styles: [Style; 3] }
type Place = Int where 0 <= it <= 5

test "a spare column is ignored, unless it has a filled cell and no heading" (
  columns: List<SpareColumn>,
) {
  var rows = [header.trim(), "Ann,shares,7,,", "Bo,bond,9,,10"].map(
    line => line.split(',').map(cell => copy cell)
  )
  for number, column in columns {
    for i in 0..3 {
      cell = if column.is_filled[i] { "{number}" } else { "" }
      rows[i].insert(column.place, column.styles[i].write(cell))
    }
  }

  text = rows.map(row => row.join(",")).join("\n")
  unheaded = columns.filter(column => not column.is_filled[0])
  if [1, 2].first_where(i => unheaded.any(column => column.is_filled[i])) is some(i) {
    expect refusal(text) == "a cell is filled in under a blank heading, on line {i + 1}"
  } else {
    expect CapTable.read(text).holdings == [
      Holding { holder: "Ann", security: :shares(7) },
      Holding { holder: "Bo", security: :bond(9, 10) },
    ]
  }
}
