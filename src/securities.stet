// What can be held in the company that's being bought, and what can become of it.

pub type Money = Decimal(2)
pub type Amount = Money where it >= 0, "can't be negative"

// Stock splits and penny warrants leave exercise prices with fractions of a cent.
pub type PerShare = Decimal(6)
pub type ExercisePrice = PerShare where it >= 0, "can't be negative"
pub type BidPrice = PerShare where it >= 0, "can't be negative"

pub type ShareCount = Int where it >= 1, "must be at least 1"

// Lower ranks are paid first.
pub type Rank = Int where it >= 1, "must be at least 1"

// The amount is for a whole row, and not for each share.
pub data Preference { amount: Amount, rank: Rank }

// The cap includes the preference.
pub data CappedPreference { preference: Preference, cap: Amount } where cap >= preference.amount

pub type Security =
  | shares(count: ShareCount)
  | options(count: ShareCount, exercise_price: ExercisePrice)
  | bond(converts_into: ShareCount, face_value: Amount)
  | preferred(converts_into: ShareCount, preference: Preference)
  | participating(converts_into: ShareCount, preference: Preference)
  | participating_to_cap(converts_into: ShareCount, terms: CappedPreference)

// What a holder is owed whatever the price is: a face value, a preference or nothing.
pub fn Security.owed(self) -> Amount {
  claim match self {
    :shares(_) | :options(_, _) => result == 0
    :bond(_, face_value) => result == face_value
    :preferred(_, preference) | :participating(_, preference) => result == preference.amount
    :participating_to_cap(_, terms) => result == terms.preference.amount
  }

  match self {
    :shares(_) | :options(_, _) => 0
    :bond(_, face_value) => face_value
    :preferred(_, preference) | :participating(_, preference) => preference.amount
    :participating_to_cap(_, terms) => terms.preference.amount
  }
}

// When what's `owed` is paid. Bonds come ahead of every preference, so they count as rank 0. So do
// ordinary shares and options, which are owed nothing.
pub fn Security.rank(self) -> Int {
  claim match self {
    :shares(_) | :options(_, _) | :bond(_, _) => result == 0
    :preferred(_, preference) | :participating(_, preference) => result == preference.rank
    :participating_to_cap(_, terms) => result == terms.preference.rank
  }

  match self {
    :shares(_) | :options(_, _) | :bond(_, _) => 0
    :preferred(_, preference) | :participating(_, preference) => preference.rank
    :participating_to_cap(_, terms) => terms.preference.rank
  }
}

pub table Outcome | label: Str {
  sold            | "sold"
  exercised       | "exercised"
  lapsed          | "lapsed"
  converted       | "converted"
  repaid          | "repaid"
  part_repaid     | "part repaid"
  preference      | "preference"
  part_preference | "part preference"
  participated    | "participated"
  capped          | "capped"
}

// A payment has one outcome, so no bond can be both repaid and converted.
pub data Payment { outcome: Outcome, amount: Amount }
