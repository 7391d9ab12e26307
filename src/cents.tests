import decimal

fn rounded(total: Int, numerators: [Int], denominator: Int) -> List<Int> {
  apportion(total, numerators.map(n => Integer.from_int(n)), Integer.from_int(denominator))
}

test "whole amounts are left alone" { expect rounded(5, [0, 6, 9], 3) == [0, 2, 3] }

test "a spare cent goes to the amount that lost the most" {
  expect rounded(3, [12, 17, 1], 10) == [1, 2, 0]
}

test "between equal losses, the earlier amount gets the cent" {
  expect rounded(2, [0, 2, 2, 2], 3) == [0, 1, 1, 0]
}

test "it agrees with the library's split by weights" (total: u32, weights: List<u8>) {
  expected = decimal.split_by_weights(total, weights.map(weight => Int(weight))) else return
  numerators = weights.map(weight => Int(weight) * total)
  expect rounded(total, numerators, weights.sum(weight => Int(weight))) == expected
}
