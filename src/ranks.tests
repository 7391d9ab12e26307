import ./securities { Money, Preference, Rank }

fn preferred(amount: Amount, rank: Rank) -> Security { :preferred(1, Preference { amount, rank }) }

test "an offer runs out at the first rank that it doesn't cover, however the rows are ordered" {
  securities = [preferred(3, 7), :shares(1), preferred(2, 2), :bond(1, 1), preferred(4, 7)]
  expect shortfall_of(securities, 0.99) == Shortfall { rank: 0, left: 99, owed: 100 }
  expect shortfall_of(securities, 1) == Shortfall { rank: 2, left: 0, owed: 200 }
  expect shortfall_of(securities, 3) == Shortfall { rank: 7, left: 0, owed: 700 }
  expect shortfall_of(securities, 9.99) == Shortfall { rank: 7, left: 699, owed: 700 }
  expect shortfall_of(securities, 10) is none
}

test "the largest ranks and preferences don't overflow" {
  most = Int.max_value()
  largest = preferred(Money.units(most), most)
  expect shortfall_of([largest, largest, preferred(0.01, most - 1)], Money.units(most))
    == Shortfall { rank: most, left: most - 1, owed: 2 * i128(most) }
}
