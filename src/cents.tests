import decimal

fn rounded(total: Int, numerators: [Int], denominator: Int) -> List<Int> {
  apportion(total, numerators.map(n => Integer.from_int(n)), Integer.from_int(denominator))
}

test "whole amounts are left alone" { expect rounded(5, [0, 6, 9], 3) == [0, 2, 3] }

test "a spare cent goes to the amount that lost the most" {
  expect rounded(3, [12, 17, 1], 10) == [1, 2, 0]
}

test "between equal losses, the earlier amount gets the cent" {
  expect rounded(2, [0, 2, 2, 2], 3) == [0, 1, 1, 0]
}

test "it agrees with the library's split by weights" (total: u32, weights: List<u8>) {
  expected = decimal.split_by_weights(total, weights.map(weight => Int(weight))) else return
  numerators = weights.map(weight => Int(weight) * total)
  expect rounded(total, numerators, weights.sum(weight => Int(weight))) == expected
}

fn by_holder(total: Int, numerators: [Int], denominator: Int, holders: [List<Int>]) -> List<Int> {
  exact = numerators.map(n => Integer.from_int(n))
  apportion_by_holder(total, exact, Integer.from_int(denominator), holders)
}

test "a spare cent goes to the holder who lost the most in all, and then to their row that did" {
  expect by_holder(1, [2, 4, 1, 3], 10, [[0, 2, 3], [1]]) == [0, 0, 0, 1]
}

test "between holders who lost the same, the one who's listed first gets the cent" {
  expect by_holder(1, [0, 1, 1], 2, [[0, 2], [1]]) == [0, 0, 1]
}

type Holder = Int where 0 <= it <= 3

test "a holder's total is the same as if their rows were one" (
  total: u32,
  rows: List<(Holder, u8)>,
) {
  weights = rows.map(((_, weight)) => Int(weight))
  holders = List.filled_by(rows.size, row => row).group_by(row => rows[row].0).values()
  merged = holders.map(own => own.sum(row => weights[row]))
  expected = decimal.split_by_weights(total, merged) else return

  cents = by_holder(total, weights.map(weight => weight * total), weights.sum(), holders)
  expect holders.map(own => own.sum(row => cents[row])) == expected
}
