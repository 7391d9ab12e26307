test "a total is its own offer, and a price makes what the rows are due at it" {
  expect offer_of([:shares(5)], :total(7)).amount == 7
  expect offer_of([:shares(5), :bond(1, 2)], :per_share(1.001)).amount == 7.01
}

test "a price that makes too large an offer is named" {
  expect offer_of([:shares(1_000_000)], :per_share(100_000_000_000)) fails TooLarge {
    price: 100_000_000_000,
  }
}
