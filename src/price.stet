// An exact price per share. It's seldom a whole number of cents, so it's kept as a fraction.
import big { Integer }
import ./securities { BidPrice }

pub const micros_per_cent = 10_000

// `micros` millionths of the currency's unit, spread over `shares` shares. It's never reduced,
// since the solver and the report need to know how many shares there are.
pub type Price { pub readonly micros: Integer, pub readonly shares: Integer }
  claim @micros.value() >= 0 and @shares.value() > 0

pub fn Price.new(take micros: Integer, take shares: Integer) -> Price {
  proved require micros.value() >= 0 and shares.value() > 0

  Price { micros, shares }
}

pub fn Price.zero() -> Price { Price(Integer.from_int(0), Integer.from_int(1)) }

pub fn Price.given(price: BidPrice) -> Price {
  claim result.micros.value() == price.units and result.shares.value() == 1

  Price(Integer.from_int(price.units), Integer.from_int(1))
}

// One cent, on the scale of what's due at this price, which is millionths times `shares`.
pub spec fn Price.cent(self) -> Int { 10_000 * @shares.value() }

pub fn Price.compute_cent(self) -> Integer {
  claim result.value() == @cent()

  @shares.mul_int(micros_per_cent)
}

pub spec fn Price.exceeds(self, other: Price) -> Bool {
  @micros.value() * other.shares.value() > other.micros.value() * @shares.value()
}

pub fn Price.is_above(self, other: Price) -> Bool {
  claim result == @exceeds(other)

  @micros.mul(other.shares).compare(other.micros.mul(@shares)) > 0
}

// To the nearest millionth, as in 16.666667.
pub fn Price.rounded_text(self) -> Text {
  micros_text(@micros.div_rounded(@shares, :half_up) else panic("a price has at least one share"))
}

// With nothing lost, as in 25,000 / 1,500.
pub fn Price.exact_text(self) -> Text {
  "{micros_text(@micros).without_trailing_zeros()} / {@shares.decimal().with_commas()}"
}

fn micros_text(micros: Integer) -> Text {
  digits = micros.decimal().pad_start(7, '0')
  point = digits.size - 6
  "{digits[..point]}.{digits[point..]}".with_commas()
}
