// What rows mean. sheet.tests has the tests of blank rows, quotes and the rest of a table's layout.
import decimal
import ./sheet { Style }

pub const header = "holder,kind,shares,exercise_price,face_value\n"
const full_header = "holder,kind,shares,exercise_price,face_value,preference,rank,cap\n"

// Tables whose third line is `row`, without the columns for preferred shares and with them.
pub fn short_table(row: Str) -> Text { "{header}Ann,shares,1,,\n{row}\n" }
fn full_table(row: Str) -> Text { "{full_header}Ann,shares,1,,,,,\n{row}\n" }

// Returns the message that refuses a table, or "accepted".
pub fn refusal(text: Str) -> Text {
  _ = CapTable.read(text) catch e { return "{e}" }
  "accepted"
}

fn securities_in(text: Str) -> List<Security> { CapTable.read(text).securities() }

// Writes the rows that go below `full_header`.
fn rows_of(holdings: [Holding]) -> Text {
  var writer = csv.Writer.for_programs(',')
  for holding in holdings {
    terms: List<Text> = match holding.security {
      :shares(count) => ["shares", "{count}", "", "", "", "", ""]
      :options(count, exercise_price) => ["options", "{count}", "{exercise_price}", "", "", "", ""]
      :bond(count, face_value) => ["bond", "{count}", "", "{face_value}", "", "", ""]
      :preferred(count, preference) => {
        ["preferred", "{count}", "", "", "{preference.amount}", "{preference.rank}", ""]
      }
      :participating(count, preference) => {
        ["participating", "{count}", "", "", "{preference.amount}", "{preference.rank}", ""]
      }
      :participating_to_cap(count, CappedPreference { preference, cap }) => {
        ["participating", "{count}", "", "", "{preference.amount}", "{preference.rank}", "{cap}"]
      }
    }

    writer.write_row([holding.holder] + terms)
  }

  writer.take_text()
}

// ## Holdings

test "each kind of holding is read" {
  rows = "Ann,shares,1000,,\nBo,options,500,0.000001,\n\"Fund, LP\",bond,250,,5000.50\n"
  expect CapTable.read(header + rows).holdings == [
    Holding { holder: "Ann", security: :shares(1000) },
    Holding { holder: "Bo", security: :options(500, 0.000001) },
    Holding { holder: "Fund, LP", security: :bond(250, 5000.50) },
  ]
}

table Piece | text: Str {
  letter    | "x"
  space     | " "
  comma     | ","
  quote     | "\""
}

// Names are made of the characters that could make a cell run into the next one.
test "any holdings that are written out are read back" (
  first: ShareCount,
  others: List<(List<Piece>, Security)>,
) {
  holdings = [Holding { holder: "Ann", security: :shares(first) }]
    + others.map(((pieces, security)) => Holding {
      holder: "<{pieces.map(piece => piece.text).join("")}>",
      security,
    })

  expect CapTable.read(full_header + rows_of(holdings)).holdings == holdings
}

test "a table needs ordinary shares" {
  expect CapTable.read(each("", header, "{header}Bo,options,1,2,\n")) fails NoShares {}
}

test "preferred shares don't stand in for ordinary ones" {
  expect CapTable.read(
    "{full_header}Bo,{each("preferred", "participating")},1,,,5,1,\n"
  ) fails NoShares {}
}

test "a row of any kind is refused if it's called just Total, however that's written" (
  above: List<Security>,
  security: Security,
  is_capital: [Bool; 5],
  style: Style,
) {
  letters = List.filled_by(5, i => (if is_capital[i] { "TOTAL" } else { "total" })[i..i + 1])
  name = each("{letters.join("")}", "{letters.join("")} Capital", "Sub{letters.join("")}")
  holdings = above.map(held => Holding { holder: "Bo", security: held })
    + [Holding { holder: name, security }, Holding { holder: "Ann", security: :shares(1) }]
  text = full_header + rows_of(holdings).replace(name, style.write(name))

  if name.size == 5 {
    expect refusal(text)
      == "a row called Total isn't a holding, so leave it out, on line {above.size + 2}"
  } else {
    expect CapTable.read(text).holdings == holdings
  }
}

test "slips that can't be told from what was meant are taken as written" {
  ann = "Ann,shares,7,,"
  expect securities_in("{header}{ann}\n{each("Ann", "Sum", "Grand total")},shares,7,,\n")
    == [:shares(7), :shares(7)]
  expect securities_in("{header.trim()},note\n{ann},\nBo,bond,1,,30,000\n")[1] == :bond(1, 30)
  expect securities_in("{header}{ann}\nBo,bond,1,,30000\n".trim_suffix("0\n"))[1] == :bond(1, 3000)

  caps_elsewhere = "{full_header.trim()},Cap ($)\n{ann},,,,\nBo,participating,1,,,5,1,,9\n"
  expect securities_in(caps_elsewhere)[1] == :participating(1, Preference { amount: 5, rank: 1 })
}

// ## The terms of each kind

test "an unknown kind or a short row is refused" {
  expect refusal(short_table("Bo,warrant,1,,"))
    == "kind: must be one of the allowed values (shares, options, bond, preferred, participating), on line 3"
  expect refusal(short_table("Bo,shares,1"))
    == "a row has a different number of cells than the header, on line 3"
}

test "a row needs a holder, and just the terms of its kind" {
  expect refusal(short_table(" ,shares,1,,")) == "the holder is blank, on line 3"
  expect refusal(short_table(each("Bo,shares,1,2,", "Bo,shares,1,,2")))
    == "shares take no exercise_price or face_value, on line 3"
  expect refusal(short_table(each("Bo,options,1,,", "Bo,options,1,2,2")))
    == "options need an exercise_price, and take no face_value, on line 3"
  expect refusal(short_table(each("Bo,bond,1,,", "Bo,bond,1,2,2")))
    == "a bond needs a face_value, and takes no exercise_price, on line 3"
}

test "preferred shares need a preference and a rank, and take no other terms" {
  row = "Bo,{each("preferred", "participating")},1"
  expect refusal(full_table("{row},,,0,1,")) == "accepted"
  expect refusal(full_table("{row},,,,1,"))
    == "preferred and participating rows need a preference, on line 3"
  expect refusal(full_table("{row},,,5,,"))
    == "preferred and participating rows need a rank, on line 3"
  expect refusal(full_table("{row},0,,5,1,")) == "only options take an exercise_price, on line 3"
  expect refusal(full_table("{row},,0,5,1,")) == "only a bond takes a face_value, on line 3"
}

test "the other kinds take no preference or rank" {
  row = each("Bo,shares,1,,", "Bo,options,1,2,", "Bo,bond,1,,2")
  expect refusal(full_table("{row},0,,"))
    == "only preferred and participating rows take a preference, on line 3"
  expect refusal(full_table("{row},,1,"))
    == "only preferred and participating rows take a rank, on line 3"
}

test "a cap is for participating rows alone, and is at least the preference" {
  expect refusal(full_table("Bo,participating,1,,,500,1,500")) == "accepted"
  expect refusal(full_table("Bo,participating,1,,,500,1,{each("499.99", "0")}"))
    == "the cap can't be less than the preference, on line 3"
  expect refusal(full_table("Bo,participating,1,,,0,1,-1")) == "cap: can't be negative, on line 3"
  expect refusal(full_table("Bo,participating,1,,,0,1,1.001"))
    == "cap: must be a number with at most 2 decimal places, on line 3"

  row = each("Bo,shares,1,,,,", "Bo,options,1,2,,,", "Bo,bond,1,,2,,", "Bo,preferred,1,,,5,1")
  expect refusal(full_table("{row},9")) == "only participating rows take a cap, on line 3"
}

test "a row with several wrong terms is refused for just one" {
  expect refusal(full_table("Bo,shares,1,2,3,5,1,9"))
    == "only preferred and participating rows take a preference, on line 3"
  expect refusal(full_table("Bo,options,1,,3,,1,9"))
    == "only preferred and participating rows take a rank, on line 3"
  expect refusal(full_table("Bo,{each("bond", "preferred")},1,2,,,,9"))
    == "only participating rows take a cap, on line 3"
  expect refusal(full_table("Bo,preferred,1,2,3,,,"))
    == "only options take an exercise_price, on line 3"
  expect refusal(full_table("Bo,participating,1,,3,,,"))
    == "only a bond takes a face_value, on line 3"
}

// ## Columns

test "a column for preferred shares that's left out counts as empty" {
  expect refusal(short_table("Bo,preferred,1,,"))
    == "preferred and participating rows need a preference, on line 3"
  expect refusal("{header.trim()},preference\nAnn,shares,300,,,\nFund,preferred,100,,,500\n")
    == "preferred and participating rows need a rank, on line 3"
}

test "no other column can be left out" {
  expect refusal("holder,kind,shares,exercise_price\nAnn,shares,1,\n")
    == "face_value: there's no column with this name, on line 2"
}

// A table may be refused for a heading, but it's never read as a different deal.
test "no term of a holding is lost when its column has another heading" (others: List<Security>) {
  holdings = [Holding { holder: "Ann", security: :shares(1) }]
    + others.map(security => Holding { holder: "Bo", security })
  var headings = full_header.trim().split(',').map(heading => copy heading)
  column = each(0..8)
  headings[column] = each("{headings[column]} ($)", "")

  table = CapTable.read("{headings.join(",")}\n{rows_of(holdings)}") catch _ { return }
  expect table.holdings == holdings
}

// ## Numbers

test "a number that doesn't fit is refused, and never rounded" {
  expect refusal(short_table("Bo,shares,0,,")) == "shares: must be at least 1, on line 3"
  expect refusal(short_table("Bo,shares,1.5,,")) == "shares: must be a whole number, on line 3"
  expect refusal(short_table("Bo,shares,9223372036854775808,,")) == "shares: too large, on line 3"
  expect refusal(short_table("Bo,options,1,-1,")) == "exercise_price: can't be negative, on line 3"
  expect refusal(short_table("Bo,bond,1,,-1")) == "face_value: can't be negative, on line 3"
  expect refusal(short_table("Bo,bond,1,,1.001"))
    == "face_value: must be a number with at most 2 decimal places, on line 3"
}

test "an exercise price with too many places is refused" {
  expect refusal(short_table("Bo,options,1,0.0000001,"))
    == "exercise_price: must be a number with at most 6 decimal places, on line 3"
}

test "a preference is an amount, and a rank is a whole number from 1 up" {
  expect refusal(full_table("Bo,preferred,1,,,-1,1,")) == "preference: can't be negative, on line 3"
  expect refusal(full_table("Bo,preferred,1,,,1.001,1,"))
    == "preference: must be a number with at most 2 decimal places, on line 3"
  expect refusal(full_table("Bo,preferred,1,,,5,{each(0, -1)},"))
    == "rank: must be at least 1, on line 3"
  expect refusal(full_table("Bo,preferred,1,,,5,{each("1.5", "A")},"))
    == "rank: must be a whole number, on line 3"
  expect refusal(full_table("Bo,preferred,1,,,5,9223372036854775808,"))
    == "rank: too large, on line 3"
}

test "zeros after the last decimal place are allowed" {
  expect CapTable.read("{header}Ann,shares,1,,\nBo,bond,1,,250.000\n").holdings[1].security
    == :bond(1, 250)
}

test "a whole number may end in a point and zeros, unless they could be thousands" {
  expect refusal(short_table("Bo,shares,{each("100.0", "100.00", "100.0000")},,")) == "accepted"
  expect refusal(short_table("Bo,shares,100.000,,")) == "shares: must be a whole number, on line 3"
}

test "an exercise price may have an exponent only if it's negative" {
  expect securities_in(short_table("Bo,options,1,1e-6,"))[1] == :options(1, 0.000001)
  expect refusal(short_table("Bo,options,1,1.45e1,"))
    == "exercise_price: must be a number with at most 6 decimal places, on line 3"
}

// Each column of numbers, in a row that has # for its cell.
table NumberColumn | places: decimal.Places | row: Str {
  shares           | 0                      | "Bo,shares,#,,,,,"
  exercise_price   | 6                      | "Bo,options,1,#,,,,"
  face_value       | 2                      | "Bo,bond,1,,#,,,"
  preference       | 2                      | "Bo,preferred,1,,,#,1,"
  rank             | 0                      | "Bo,preferred,1,,,5,#,"
  cap              | 2                      | "Bo,participating,1,,,0,1,#"
}

fn NumberColumn.table(self, number: Str) -> Text { full_table(@row.replace("#", number)) }

// Every limit is 2^63 - 1 of the column's smallest unit.
test "a number in any column is too large just when it's above its limit" (gap: u32, digits: u8) {
  column = each(NumberColumn.all)
  limit: i128 = 9_223_372_036_854_775_807
  expect refusal(column.table(decimal.text(limit - gap, column.places))) == "accepted"

  above = decimal.text(limit + 1 + gap, column.places)
  expect refusal(column.table(each("{above}", "+00{above}", "{"9".repeat(digits)}{above}")))
    == "{column.name}: too large, on line 3"
}

test "a number that's bad in another way isn't called too large" {
  column = each(NumberColumn.all)
  message = refusal(column.table(each("1.0000001", "-99999999999999999999", "1e3", "1e30", "x")))
  expect message.starts_with("{column.name}: must be a ")
}
