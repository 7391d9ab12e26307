// Tells whether a number is too large. The CSV and command-line readers refuse such a number
// themselves, but in the same words as one that has too many decimal places.
import decimal { Unbounded }
import ./securities { Money, PerShare }

pub type NumberLimit = money | per_share | whole_number

fn NumberLimit.largest(self) -> Unbounded {
  match self {
    :money => Unbounded.of(Money.units(Int.max_value()))
    :per_share => Unbounded.of(PerShare.units(Int.max_value()))
    :whole_number => Unbounded.of_int(Int.max_value())
  }
}

pub fn NumberLimit.is_exceeded_by(self, text: Str) -> Bool {
  Unbounded.read(text) is some(number) and number.compare(@largest()) > 0
}
