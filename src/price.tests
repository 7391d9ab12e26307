fn price_of(micros: Int, shares: Int) -> Price {
  Price(Integer.from_int(micros), Integer.from_int(shares))
}

expect Price.zero().rounded_text() == "0.000000"
expect price_of(4, 3).rounded_text() == "0.000001"
expect price_of(25_000_000_000, 15).rounded_text() == "1,666.666667"
expect price_of(25_000_000_000, 1_500).exact_text() == "25,000 / 1,500"
expect price_of(10_500, 1).exact_text() == "0.0105 / 1"
