// Reads a cap table, the list of who holds what, from CSV.
import csv
import decimal { Places }
import format
import unicode
import ./number_limit { is_too_large }
import ./securities {
  Amount, CappedPreference, ExercisePrice, Preference, Rank, Security, ShareCount,
}
import ./sheet { BadLine }

pub data Holding { holder: Text, security: Security }

// Without ordinary shares, an offer that only just covers the bonds would have no single price.
pub type CapTable { pub readonly holdings: List<Holding> }
  claim @holdings.any(holding => holding.security is :shares(_))

pub fn CapTable.securities(self) -> List<Security> {
  claim result.size == @holdings.size
  claim every i, holding in @holdings { result[i] == holding.security }

  @holdings.map(holding => holding.security)
}

pub fn CapTable.read(text: Str) -> CapTable {
  var holdings = List<Holding>()
  sheet.for_each_row(text, reader => {
    row = Row.read(reader)
    holding = row.holding(has_cap_column: reader.get("cap") is not none) catch mistake {
      fail BadLine { line: reader.line, reason: mistake.reason }
    }

    holdings.push(holding)
  })

  if not holdings.any(holding => holding.security is :shares(_)) { fail NoShares {} }
  CapTable { holdings }
}

pub data NoShares {}

pub NoShares is Shown {
  fn text(self) -> Text { "no row has the kind shares, so there's no share to price" }
}

type Kind = shares | options | bond | preferred | participating

data Row {
  holder: Text,
  kind: Kind,
  shares: ShareCount,
  exercise_price: ExercisePrice?,
  face_value: Amount?,
  preference: Amount?,
  rank: Rank?,
  cap: Amount?,
}

Row is csv.Csv

fn Row.read(reader: csv.Reader) -> Row {
  reader.decode<Row>(csv.RecordOptions { allow_missing: ["preference", "rank", "cap"] }) catch e {
    // This is for plain digits. The reader refuses 1e30 for its form, just as it does 1e3.
    if reader.get(e.column) is some(cell)
        and not cell.lower_ascii().has('e')
        and places_in_column(e.column) is some(places)
        and is_too_large(cell, places) {
      fail csv.RecordError { column: e.column, line: e.line, message: "too large" }
    }

    fail e
  }
}

// The decimal places of a column's type in `Row`, or none if that isn't a number.
fn places_in_column(column: Str) -> Places? {
  :record(fields) = format.layout<Row, csv.Format>.shape() else panic("Row is a record")
  field = try fields.first_where(field => field.name == column)
  places_in(field.shape)
}

fn places_in(shape: format.Shape) -> Places? {
  match shape {
    :int => 0
    :decimal(places) => Places(places)
    :optional(inner) | :checked(inner, _) => places_in(inner)
    else => none
  }
}

data Mistake { reason: Text }

fn Mistake.new(reason: Str) -> Mistake { Mistake { reason } }

// What a row means, or why it's refused.
fn Row.holding(self, has_cap_column: Bool) -> Holding {
  if @holder.is_empty() { fail Mistake("the holder is blank") }
  if unicode.name_key(@holder) == "total" {
    fail Mistake("a row called Total isn't a holding, so leave it out")
  }

  security: Security = match (@kind, @exercise_price, @face_value, @preference, @rank, @cap) {
    // These are the terms that each kind takes.
    (:shares, none, none, none, none, none) => :shares(@shares)
    (:options, some(exercise_price), none, none, none, none) => :options(@shares, exercise_price)
    (:bond, none, some(face_value), none, none, none) => :bond(@shares, face_value)
    (:preferred, none, none, some(amount), some(rank), none) =>
      :preferred(@shares, Preference { amount, rank })
    (:participating, none, none, some(amount), some(rank), none) => {
      // A cap is optional, so nothing else would show that it was under another heading.
      if not has_cap_column {
        fail Mistake("participating rows need a cap column, even an empty one")
      }

      :participating(@shares, Preference { amount, rank })
    }
    (:participating, none, none, some(amount), some(rank), some(cap)) => {
      if cap < amount { fail Mistake("the cap can't be less than the preference") }
      :participating_to_cap(@shares, CappedPreference {
        preference: Preference { amount, rank },
        cap,
      })
    }

    // Any other terms are refused, for the first of these reasons that applies.
    (:shares | :options | :bond, _, _, some(_), _, _) =>
      fail Mistake("only preferred and participating rows take a preference")
    (:shares | :options | :bond, _, _, _, some(_), _) =>
      fail Mistake("only preferred and participating rows take a rank")
    (:shares | :options | :bond | :preferred, _, _, _, _, some(_)) =>
      fail Mistake("only participating rows take a cap")
    (:shares, _, _, _, _, _) => fail Mistake("shares take no exercise_price or face_value")
    (:options, _, _, _, _, _) =>
      fail Mistake("options need an exercise_price, and take no face_value")
    (:bond, _, _, _, _, _) => fail Mistake("a bond needs a face_value, and takes no exercise_price")
    (_, some(_), _, _, _, _) => fail Mistake("only options take an exercise_price")
    (_, _, some(_), _, _, _) => fail Mistake("only a bond takes a face_value")
    (_, _, _, none, _, _) => fail Mistake("preferred and participating rows need a preference")
    (_, _, _, _, none, _) => fail Mistake("preferred and participating rows need a rank")
  }

  Holding { holder: @holder, security }
}
