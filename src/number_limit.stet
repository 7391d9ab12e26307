// Tells whether a number is too large for its type. The library's readers refuse such a number,
// but don't tell it from one that has too many decimal places.
import decimal { Places, Unbounded }

// An Int or a Decimal holds as many of its smallest unit as an Int does, so its places are all that
// its limit depends on.
pub fn is_too_large(text: Str, places: Places) -> Bool {
  number = Unbounded.read(text) else return false
  largest = Unbounded.read(decimal.text(Int.max_value(), places)) else panic("it's a number")
  number.compare(largest) > 0
}
