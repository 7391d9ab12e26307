import ./securities { ShareCount }

fn price_of(micros: Size, shares: ShareCount) -> Price {
  Price(Integer.from_int(micros), Integer.from_int(shares))
}

expect Price.zero().rounded_text() == "0.000000"
expect price_of(4, 3).rounded_text() == "0.000001"
expect price_of(25_000_000_000, 15).rounded_text() == "1,666.666667"
expect price_of(25_000_000_000, 1_500).exact_text() == "25,000 / 1,500"
expect price_of(10_500, 1).exact_text() == "0.0105 / 1"

test "a price is shown to the nearest millionth, and a half goes up" {
  expect price_of(249, 100).rounded_text() == "0.000002"
  expect price_of(5, 2).rounded_text() == "0.000003"
  expect price_of(1_999_999_999, 2).rounded_text() == "1,000.000000"
}
