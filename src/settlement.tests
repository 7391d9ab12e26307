import ./in_full { offer_at }
import ./securities { BidPrice, CappedPreference, Money, PerShare, Preference, Rank, ShareCount }

// Gives each security a holder of its own.
fn settle_apart(securities: [Security], offer: Amount) -> Settlement {
  settle(securities, List.filled_by(securities.size, row => [row]), offer)
}

fn paid(securities: [Security], offer: Amount) -> Text {
  settle_apart(securities, offer).payments
    .map(payment => "{payment.outcome.label} {payment.amount}")
    .join(", ")
}

test "an option is exercised a cent above its exercise price, and not at it" {
  securities: List<Security> = [:shares(1000), :options(3000, 10)]
  expect paid(securities, 10_000) == "sold 10000.00, lapsed 0.00"
  expect paid(securities, 10_000.01) == "sold 10000.00, exercised 0.01"
  expect paid(securities, 20_000) == "sold 12500.00, exercised 7500.00"
}

test "a bond is repaid up to its conversion price, and converted above it" {
  securities: List<Security> = [:shares(1000), :bond(250, 5_000)]
  expect paid(securities, 5_000) == "sold 0.00, repaid 5000.00"
  expect paid(securities, 25_000) == "sold 20000.00, repaid 5000.00"
  expect paid(securities, 25_000.05) == "sold 20000.04, converted 5000.01"
}

test "bonds share an offer that doesn't cover them" {
  securities: List<Security> = [:shares(1), :options(1, 0), :bond(1, 100), :bond(99, 200)]
  expect paid(securities, 100) == "sold 0.00, lapsed 0.00, part repaid 33.33, part repaid 66.67"
  expect paid(securities, 0) == "sold 0.00, lapsed 0.00, part repaid 0.00, part repaid 0.00"
}

test "a bond whose part rounds up to its face value is still part repaid" {
  expect paid([:shares(1), :bond(1, 1), :bond(1, 1_000)], 1_000.99)
    == "sold 0.00, part repaid 1.00, part repaid 999.99"
}

fn preferred(count: ShareCount, amount: Amount, rank: Rank) -> Security {
  :preferred(count, Preference { amount, rank })
}

test "preferred shares convert only if that pays more than their preference" {
  securities = [Security.shares(300), preferred(100, 500, 1)]
  expect paid(securities, 500) == "sold 0.00, preference 500.00"
  expect paid(securities, 2_000) == "sold 1500.00, preference 500.00"
  expect paid(securities, 2_000.04) == "sold 1500.03, converted 500.01"
}

test "participating shares are paid their preference and their share value" {
  fund = Security.participating(100, Preference { amount: 500, rank: 1 })
  securities = [Security.shares(300), fund, :options(100, 2)]
  expect paid(securities, 499.99) == "sold 0.00, part preference 499.99, lapsed 0.00"
  expect paid(securities, 500) == "sold 0.00, participated 500.00, lapsed 0.00"
  expect paid(securities, 1_300) == "sold 600.00, participated 700.00, lapsed 0.00"
  expect paid(securities, 2_300) == "sold 1200.00, participated 900.00, exercised 200.00"
  expect paid([fund, preferred(1, 9, 2)], 501) == "participated 500.00, part preference 1.00"
}

fn capped(count: ShareCount, amount: Amount, cap: Amount) -> Security {
  :participating_to_cap(count, CappedPreference { preference: Preference { amount, rank: 1 }, cap })
}

test "participating shares stop at their cap, and convert once their share value passes it" {
  securities = [Security.shares(300), capped(100, 500, cap: 1_500)]
  expect paid(securities, 499.99) == "sold 0.00, part preference 499.99"
  expect paid(securities, 4_500) == "sold 3000.00, participated 1500.00"
  expect paid(securities, 4_500.01) == "sold 3000.01, capped 1500.00"
  expect paid(securities, 6_000) == "sold 4500.00, capped 1500.00"
  expect paid(securities, 6_000.04) == "sold 4500.03, converted 1500.01"
}

test "a cap that's just the preference is reached at any price above 0" {
  securities = [capped(100, 500, cap: 500), :shares(300)]
  expect paid(securities, 500) == "participated 500.00, sold 0.00"
  expect paid(securities, 500.01) == "capped 500.00, sold 0.01"
}

test "shares with no preference go straight from participating to converting" {
  securities = [capped(1, 0, cap: 5), :shares(1)]
  expect paid(securities, 10) == "participated 5.00, sold 5.00"
  expect paid(securities, 10.02) == "converted 5.01, sold 5.01"
}

test "what a cap holds back can lift the price over an option's exercise price" {
  securities = [Security.options(100, 3), capped(100, 900, cap: 1_000), :shares(100)]
  expect paid(securities, 1_500) == "exercised 100.00, capped 1000.00, sold 400.00"
}

test "bonds come first, and then each rank shares what's left by preference" {
  securities = [preferred(1, 50, 9), preferred(1, 200, 2), preferred(99, 100, 2), :bond(1, 400)]
  expect paid(securities, 399.99)
    == "part preference 0.00, part preference 0.00, part preference 0.00, part repaid 399.99"
  expect paid(securities, 400)
    == "part preference 0.00, part preference 0.00, part preference 0.00, repaid 400.00"
  expect paid(securities, 500)
    == "part preference 0.00, part preference 66.67, part preference 33.33, repaid 400.00"
  expect paid(securities, 749.99)
    == "part preference 49.99, preference 200.00, preference 100.00, repaid 400.00"
}

test "a rank that's owed nothing is short just when an earlier one is" {
  securities = [preferred(1, 10, 1), preferred(1, 0, 2), preferred(1, 10, 3)]
  expect paid(securities, 9.99)
    == "part preference 9.99, part preference 0.00, part preference 0.00"
  expect paid(securities, 10) == "preference 10.00, preference 0.00, part preference 0.00"
}

test "a short rank's spare cents go by holder, and none goes to a rank that's covered" {
  securities = [Security.bond(1, 1)] + List.filled(4, preferred(1, 1, 1))
  payments = settle(securities, [[0, 1, 2], [3, 4]], 1.02).payments
  expect payments.map(payment => payment.amount.units) == [100, 1, 0, 1, 0]
}

test "the largest numbers don't overflow" {
  most = Int.max_value()
  securities: List<Security> = [
    :shares(most),
    :shares(most),
    :options(most, PerShare.units(most)),
    :bond(most, Money.units(most - 2)),
  ]
  expect paid(securities, Money.units(most))
    == "sold 0.01, sold 0.01, lapsed 0.00, repaid 92233720368547758.05"
}

// The offer that a price makes, and each row's payment, where every row has a holder of its own.
fn paid_at(securities: [Security], given: BidPrice) -> Text {
  price = Price.given(given)
  offer = offer_at(securities, price) else return "too large"
  payments =
    settle_at(securities, List.filled_by(securities.size, row => [row]), offer, price).payments
  "{offer}: " + payments.map(payment => "{payment.outcome.label} {payment.amount}").join(", ")
}

test "a price of 0 covers the bonds and every preference" {
  securities = [
    Security.shares(9),
    :options(1, 0),
    :bond(1, 4),
    preferred(1, 2, 2),
    capped(1, 1, cap: 3),
  ]
  expect paid_at(securities, 0)
    == "7.00: sold 0.00, lapsed 0.00, repaid 4.00, preference 2.00, participated 1.00"
}

test "a given price decides each outcome, even where the offer can't tell it from a threshold" {
  securities = [Security.options(1, 5), :bond(1, 5), preferred(1, 5, 1), capped(1, 1, cap: 6)]
  expect paid_at(securities, 5)
    == "16.00: lapsed 0.00, repaid 5.00, preference 5.00, participated 6.00"
  expect paid_at(securities, 5.000001)
    == "16.00: exercised 0.00, converted 5.00, converted 5.00, capped 6.00"
}

test "a price's offer is to the nearest cent, and a half goes up" {
  expect paid_at([:shares(1)], 1.004999) == "1.00: sold 1.00"
  expect paid_at([:shares(1)], 1.005) == "1.01: sold 1.01"
  expect paid_at([:shares(4), :shares(5)], 0.001) == "0.01: sold 0.00, sold 0.01"
}

test "where the holders' nearest cents wouldn't add up to the offer, those nearest a half give way" {
  expect paid_at([:shares(1), :shares(1)], 1.005) == "2.01: sold 1.01, sold 1.00"
  expect paid_at([:shares(7), :shares(6), :shares(8)], 0.001)
    == "0.02: sold 0.01, sold 0.00, sold 0.01"
  expect paid_at([:shares(3), :shares(4), :shares(2)], 0.001)
    == "0.01: sold 0.00, sold 0.01, sold 0.00"
}

test "a price's offer may round down to the largest amount, and no higher" {
  securities = [Security.shares(1), :bond(1, Money.units(Int.max_value()))]
  expect paid_at(securities, 0.004999)
    == "92233720368547758.07: sold 0.00, repaid 92233720368547758.07"
  expect paid_at(securities, 0.005) == "too large"
  expect paid_at(securities + [:bond(1, 0.01)], 0) == "too large"
  expect paid_at([:shares(Int.max_value())], PerShare.units(Int.max_value())) == "too large"
}

// The model below works in whole cents, and small ones, so that thresholds often tie.
type Few = Int where 1 <= it <= 6
type Cents = Int where 0 <= it <= 12
type SmallOffer = Int where 0 <= it <= 200
data Right { is_bond: Bool, count: Few, cents: Cents }
type Rights = List<Right> where it.size <= 6

// With these rights used and no others, returns the money and the shares that it's spread over.
fn pool(shares: Int, rights: [Right], offer: Int, is_used: [Bool]) -> (Int, Int) {
  var money = offer, count = shares
  for i, right in rights {
    if is_used[i] { count += right.count }
    if is_used[i] and not right.is_bond { money += right.count * right.cents }
    if not is_used[i] and right.is_bond { money -= right.cents }
  }

  (money, count)
}

// Tries every set of decisions, and returns those that no holder would want to change.
fn stable_decisions(shares: Int, rights: [Right], offer: Int) -> List<List<Bool>> {
  var stable = List<List<Bool>>()
  for bits in 0..(1 << rights.size) {
    is_used = List.filled_by(rights.size, i => ((bits >> i) & 1) == 1)
    (money, count) = pool(shares, rights, offer, is_used)
    wanted = rights.map(
      right => (if right.is_bond { right.count * money } else { money }) > right.cents * count
    )
    if money >= 0 and wanted == is_used { stable.push(is_used) }
  }

  stable
}

test "it agrees with trying every set of decisions" (
  shares: Few,
  rights: Rights,
  offer: SmallOffer,
) {
  var securities = rights.map(right => {
    if right.is_bond {
      Security.bond(right.count, Money.units(right.cents))
    } else {
      Security.options(right.count, PerShare.units(right.cents * 10_000))
    }
  })

  securities.push(:shares(shares))
  settlement = settle_apart(securities, Money.units(offer))
  expect settlement.payments.sum(payment => payment.amount.units) == offer

  stable = stable_decisions(shares, rights, offer)
  is_short = settlement.payments.any(payment => payment.outcome is :part_repaid)
  expect stable.size == if is_short { 0 } else { 1 }
  if is_short { return }

  (money, count) = pool(shares, rights, offer, stable[0])
  expect settlement.price.micros.mul_int(count) == settlement.price.shares.mul_int(money * 10_000)
  expect settlement.payments[..rights.size].map(
    payment => payment.outcome is :exercised | :converted
  ) == stable[0]
}
