// What can be held in the company that's being bought, and what can become of it.

pub type Money = Decimal(2)
pub type Amount = Money where it >= 0, "can't be negative"

// Stock splits and penny warrants leave exercise prices with fractions of a cent.
pub type PerShare = Decimal(6)
pub type ExercisePrice = PerShare where it >= 0, "can't be negative"

pub type ShareCount = Int where it >= 1, "must be at least 1"

pub type Security =
  | shares(count: ShareCount)
  | options(count: ShareCount, exercise_price: ExercisePrice)
  | bond(converts_into: ShareCount, face_value: Amount)

// What a holder is owed whatever the price is, which is nothing except for a bond.
pub fn Security.owed(self) -> Amount {
  claim result == if self is :bond(_, owed) { owed } else { 0 }

  match self {
    :shares(_) | :options(_, _) => 0
    :bond(_, face_value) => face_value
  }
}

pub table Outcome | label: Str {
  sold            | "sold"
  exercised       | "exercised"
  lapsed          | "lapsed"
  converted       | "converted"
  repaid          | "repaid"
  part_repaid     | "part repaid"
}

// A payment has one outcome, so no bond can be both repaid and converted.
pub data Payment { outcome: Outcome, amount: Amount }
