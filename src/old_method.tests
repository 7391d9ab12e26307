import decimal
import ./securities { CappedPreference, Money, Preference }

fn paid(securities: [Security], offer: Amount) -> Text {
  estimate(securities, offer).payments
    .map(payment => "{payment.outcome.label} {decimal.text(payment.cents, 2)}")
    .join(", ")
}

// These call the real Python, in its sandbox.
test "every kind of security and outcome crosses" {
  expect paid([:shares(1000), :options(500, 10), :options(1, 99.5)], 20_000)
    == "sold 16623.38, exercised 3376.62, lapsed 0.00"
  expect paid([:shares(1000), :bond(250, 5_000), :bond(1, 1_000.25)], 51_000.25)
    == "sold 40000.00, converted 10000.00, repaid 1000.25"
  expect estimate([:shares(1000), :options(3000, 10)], 20_000).price == 8.0
}

test "preferred shares cross as that many ordinary shares" {
  preference = Preference { amount: 500, rank: 1 }
  fund = each(
    Security.preferred(100, preference),
    Security.participating(100, preference),
    Security.participating_to_cap(100, CappedPreference { preference, cap: 600 }),
  )
  expect paid([:shares(300), fund], 1_100) == "sold 825.00, sold 275.00"
}

test "an exception in Python is a failure" {
  // With no ordinary shares, the first guess divides by zero.
  expect estimate([:options(1, 1)], 1) fails :raised(_)
}

test "the largest offer comes back as the nearest float" {
  expect paid([:shares(1)], Money.units(Int.max_value())) == "sold 92233720368547760.00"
}

test "it answers for any cap table" (first: u32, others: List<Security>, offer: Amount) {
  securities = [Security.shares(Int(first) + 1)] + others
  expect estimate(securities, offer).payments.size == securities.size
}

test "an answer that leaves a row out is refused" {
  ThreePasses.allocate.answer_next(Estimate { price: 1.0, payments: [] })
  expect estimate([:shares(1)], 1) fails :wrong_count
}

test "an answer with a row too many is refused" {
  payment = Assigned { outcome: :sold, cents: 100 }
  ThreePasses.allocate.answer_next(Estimate { price: 1.0, payments: [payment, payment] })
  expect estimate([:shares(1)], 1) fails :wrong_count
}

expect "{Failure.raised("division by zero")}" == "the old function failed: division by zero"
