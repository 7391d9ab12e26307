// Reads a cap table, the list of who holds what, from CSV.
import csv
import unicode
import ./securities { Amount, ExercisePrice, Security, ShareCount }

pub data Holding { holder: Text, security: Security }

// Without ordinary shares, an offer that only just covers the bonds would have no single price.
pub type CapTable { pub readonly holdings: List<Holding> }
  claim @holdings.any(holding => holding.security is :shares(_))

pub fn CapTable.securities(self) -> List<Security> {
  claim result.size == @holdings.size
  claim every i, holding in @holdings { result[i] == holding.security }

  @holdings.map(holding => holding.security)
}

pub table Mistake  | message: Str {
  no_holder        | "the holder is blank"
  terms_of_shares  | "shares take no exercise_price or face_value"
  terms_of_options | "options need an exercise_price, and take no face_value"
  terms_of_bond    | "a bond needs a face_value, and takes no exercise_price"
}

pub data BadRow { line: Size, mistake: Mistake }

pub BadRow is Shown {
  fn text(self) -> Text { "{@mistake.message}, on line {@line}" }
}

pub data NoShares {}

pub NoShares is Shown {
  fn text(self) -> Text { "no row has the kind shares, so there's no share to price" }
}

type Kind = shares | options | bond

data Row {
  holder: Text,
  kind: Kind,
  shares: ShareCount,
  exercise_price: ExercisePrice?,
  face_value: Amount?,
}

Row is csv.Csv

fn Row.security(self) -> Security {
  match (@kind, @exercise_price, @face_value) {
    (:shares, none, none) => :shares(@shares)
    (:options, some(exercise_price), none) => :options(@shares, exercise_price)
    (:bond, none, some(face_value)) => :bond(@shares, face_value)
    (:shares, _, _) => fail Mistake.terms_of_shares
    (:options, _, _) => fail Mistake.terms_of_options
    (:bond, _, _) => fail Mistake.terms_of_bond
  }
}

fn Row.holding(self) -> Holding {
  holder = unicode.trim(@holder)
  if holder.is_empty() { fail Mistake.no_holder }
  Holding { holder, security: @security() }
}

const filler = ascii_set(", \t\r")

// The CSV reader skips an empty line, but takes a line of spaces or commas for the headings or for
// a short row. This empties those lines, and keeps the line numbers. `text` has to be strict CSV.
fn empty_blank_rows(text: Str) -> Text {
  var kept = "", is_in_quotes = false
  for line in text.split('\n') {
    if is_in_quotes or line.skip(0, filler) < line.size { kept.add(line) }
    kept.push('\n')
    if line.count("\"") % 2 == 1 { is_in_quotes = not is_in_quotes }
  }

  kept
}

pub fn CapTable.read(text: Str) -> CapTable {
  strict = csv.repair(text.trim_prefix("\u{feff}"), ',', csv.Leniency { trim_around_quotes: true })
  tidy = empty_blank_rows(strict)
  var reader = csv.named_reader(tidy, ','), holdings = List<Holding>()
  reader.rename_columns(name => name.trim().lower_ascii())
  while reader.next() {
    // Some programs put quotes around every cell, even in a blank row.
    if reader.row.all(cell => cell.is_blank()) { continue }

    row = reader.decode<Row>(csv.RecordOptions { trim_cells: true })
    holding = row.holding() catch mistake { fail BadRow { line: reader.line, mistake } }
    holdings.push(holding)
  }

  if not holdings.any(holding => holding.security is :shares(_)) { fail NoShares {} }
  CapTable { holdings }
}
