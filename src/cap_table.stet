// Reads a cap table, the list of who holds what, from CSV.
import csv
import unicode
import ./number_limit { NumberLimit }
import ./securities {
  Amount, CappedPreference, ExercisePrice, Preference, Rank, Security, ShareCount,
}
import ./sheet { BadLine }

pub data Holding { holder: Text, security: Security }

// Without ordinary shares, an offer that only just covers the bonds would have no single price.
pub type CapTable { pub readonly holdings: List<Holding> }
  claim @holdings.any(holding => holding.security is :shares(_))

pub fn CapTable.securities(self) -> List<Security> {
  claim result.size == @holdings.size
  claim every i, holding in @holdings { result[i] == holding.security }

  @holdings.map(holding => holding.security)
}

pub table Mistake      | message: Str {
  no_holder            | "the holder is blank"
  total_row            | "a row called Total isn't a holding, so leave it out"
  terms_of_shares      | "shares take no exercise_price or face_value"
  terms_of_options     | "options need an exercise_price, and take no face_value"
  terms_of_bond        | "a bond needs a face_value, and takes no exercise_price"
  stray_exercise_price | "only options take an exercise_price"
  stray_face_value     | "only a bond takes a face_value"
  no_preference        | "preferred and participating rows need a preference"
  no_rank              | "preferred and participating rows need a rank"
  stray_preference     | "only preferred and participating rows take a preference"
  stray_rank           | "only preferred and participating rows take a rank"
  stray_cap            | "only participating rows take a cap"
  low_cap              | "the cap can't be less than the preference"
  no_cap_column        | "participating rows need a cap column, even an empty one"
}

pub data NoShares {}

pub NoShares is Shown {
  fn text(self) -> Text { "no row has the kind shares, so there's no share to price" }
}

type Kind = shares | options | bond | preferred | participating

data Row {
  holder: Text,
  kind: Kind,
  shares: ShareCount,
  exercise_price: ExercisePrice?,
  face_value: Amount?,
  preference: Amount?,
  rank: Rank?,
  cap: Amount?,
}

Row is csv.Csv

table limit_of(column: Str) -> NumberLimit? {
  "shares" or "rank"                    => :whole_number
  "exercise_price"                      => :per_share
  "face_value" or "preference" or "cap" => :money
  else                                  => none
}

// This is for plain digits. The reader refuses 1e30 for its form, just as it does 1e3.
fn is_too_large(column: Str, cell: Str) -> Bool {
  limit = limit_of(column) else return false
  limit.is_exceeded_by(cell) and not cell.lower_ascii().has('e')
}

fn Row.read(reader: csv.Reader) -> Row {
  reader.decode<Row>(csv.RecordOptions { allow_missing: ["preference", "rank", "cap"] }) catch e {
    if reader.get(e.column) is some(cell) and is_too_large(e.column, cell) {
      fail csv.RecordError { column: e.column, line: e.line, message: "too large" }
    }

    fail e
  }
}

fn Row.checked_preference(self) -> Preference {
  amount = @preference else fail Mistake.no_preference
  rank = @rank else fail Mistake.no_rank
  Preference { amount, rank }
}

fn Row.participating(self) -> Security {
  preference = @checked_preference()
  cap = @cap else return :participating(@shares, preference)
  if cap < preference.amount { fail Mistake.low_cap }
  :participating_to_cap(@shares, CappedPreference { preference, cap })
}

fn Row.security(self) -> Security {
  if @kind is not :preferred | :participating {
    if @preference is not none { fail Mistake.stray_preference }
    if @rank is not none { fail Mistake.stray_rank }
  }

  if @kind is not :participating and @cap is not none { fail Mistake.stray_cap }

  match (@kind, @exercise_price, @face_value) {
    (:shares, none, none) => :shares(@shares)
    (:options, some(exercise_price), none) => :options(@shares, exercise_price)
    (:bond, none, some(face_value)) => :bond(@shares, face_value)
    (:preferred, none, none) => :preferred(@shares, @checked_preference())
    (:participating, none, none) => @participating()
    (:shares, _, _) => fail Mistake.terms_of_shares
    (:options, _, _) => fail Mistake.terms_of_options
    (:bond, _, _) => fail Mistake.terms_of_bond
    (:preferred | :participating, some(_), _) => fail Mistake.stray_exercise_price
    (:preferred | :participating, none, some(_)) => fail Mistake.stray_face_value
  }
}

fn Row.holding(self) -> Holding {
  if @holder.is_empty() { fail Mistake.no_holder }
  if unicode.name_key(@holder) == "total" { fail Mistake.total_row }
  Holding { holder: @holder, security: @security() }
}

pub fn CapTable.read(text: Str) -> CapTable {
  var holdings = List<Holding>()
  sheet.for_each_row(text, reader => {
    row = Row.read(reader)
    holding = row.holding() catch mistake {
      fail BadLine { line: reader.line, reason: mistake.message }
    }

    // A cap is optional, so nothing else would show that it was under another heading.
    if row.kind is :participating and reader.get("cap") is none {
      fail BadLine { line: reader.line, reason: Mistake.no_cap_column.message }
    }

    holdings.push(holding)
  })

  if not holdings.any(holding => holding.security is :shares(_)) { fail NoShares {} }
  CapTable { holdings }
}
