// Rounds exact amounts to whole cents without changing their total.
part proofs/cents

import big { Integer }
import ./partition { in_row_order, is_partition, subtotals_add_up }

// True if `cents` is `numerator / denominator` rounded up or down, and so equal to it if it's
// whole.
pub spec fn is_within_a_cent(cents: Int, numerator: Int, denominator: Int) -> Bool {
  numerator - denominator < cents * denominator < numerator + denominator
}

// True if `cents` is `numerator / denominator` to the nearest cent, with a half going up.
pub spec fn is_nearest_cent(cents: Int, numerator: Int, denominator: Int) -> Bool {
  2 * numerator - denominator < 2 * cents * denominator <= 2 * numerator + denominator
}

pub spec fn nearest_cent(numerator: Int, denominator: Int) -> Int {
  require denominator > 0
  claim is_nearest_cent(result, numerator, denominator)

  (2 * numerator + denominator).floor_div(2 * denominator)
}

// What each was paid less what it was due. `paid` is in cents, while `due` and the result are in
// parts of a cent, of which there are `cent`.
pub spec fn rounding_errors(paid: [Int], due: [Int], cent: Int) -> [Int] {
  require paid.size == due.size

  range_list(0, paid.size).map(i => paid[i] * cent - due[i])
}

// True if whoever was rounded up would have lost more by rounding down than whoever was rounded
// down, or as much and came first.
pub spec fn is_fairly_rounded(errors: [Int], cent: Int) -> Bool {
  every up in 0..errors.size {
    every down in 0..errors.size {
      if errors[up] > 0 and errors[down] <= 0 {
        cent - errors[up] > -errors[down] or (cent - errors[up] == -errors[down] and up < down)
      }
    }
  }
}

// True if each holder's rows are off by less than a cent in all, and the rounding is fair
// both among the holders and among the rows of each.
pub spec fn is_rounded_by_holder(paid: [Int], due: [Int], cent: Int, holders: [List<Int>]) -> Bool {
  if paid.size != due.size { return false }

  errors = rounding_errors(paid, due, cent)
  is_partition(holders, errors.size)
    and every rows in holders { -cent < rows.sum(row => errors[row]) < cent }
    and is_fairly_rounded(holders.map(rows => rows.sum(row => errors[row])), cent)
    and every rows in holders { is_fairly_rounded(rows.map(row => errors[row]), cent) }
}

spec fn values_of(numbers: [Integer]) -> [Int] { numbers.map(number => number.value()) }

pub spec fn total_of(numbers: [Integer]) -> Int { numbers.sum(number => number.value()) }

pub fn compute_total_of(numbers: [Integer]) -> Integer {
  claim result.value() == total_of(numbers)

  var sum = Integer.from_int(0)
  for number in numbers { sum = sum.add(number) }
  sum
}

// Each row's amount is a numerator over `denominator`, in cents, and `holders` lists the rows of
// each holder. Their totals are rounded first, or a holder could gain most of a cent on every row.
// `total` is the amounts' sum, rounded either way.
pub fn apportion_by_holder(
  total: Int,
  numerators: [Integer],
  denominator: Integer,
  holders: [List<Int>],
) -> List<Int> {
  proved require denominator.value() > 0 and is_partition(holders, numerators.size)
  proved require every numerator in numerators { numerator.value() >= 0 }
  proved require is_within_a_cent(total, total_of(numerators), denominator.value())

  claim never panics except ["deep recursion"]
  claim result.size == numerators.size and result.sum() == total
  claim every i, cents in result {
    cents >= 0 and is_within_a_cent(cents, numerators[i].value(), denominator.value())
  }

  claim is_rounded_by_holder(result, values_of(numerators), denominator.value(), holders)

  var owed = List<List<Integer>>(), subtotals = List<Integer>()
  for at, rows in holders {
    invariant owed.size == at and subtotals.size == at
    invariant every i in 0..at {
      owed[i] == holders[i].map(row => numerators[row])
        and subtotals[i].value() == total_of(owed[i])
    }

    own = rows.map(row => numerators[row])
    subtotals.push(compute_total_of(own))
    owed.push(own)
  }

  spec exact = values_of(numerators)
  prove every at, rows in holders { subtotals[at].value() == rows.sum(row => exact[row]) }
  proof subtotals_add_up(holders, exact)

  // The holders are owed all that the rows are.
  prove total_of(subtotals) == total_of(numerators)

  totals = apportion(total, subtotals, denominator)
  paid = List.filled_by(holders.size, at => apportion(totals[at], owed[at], denominator))
  cents = in_row_order(holders, paid, numerators.size)

  // A holder's rows get just that holder's total.
  prove every at, rows in holders { rows.sum(row => cents[row]) == totals[at] }

  proof subtotals_add_up(holders, cents)

  // So each holder's error is from the first rounding, and each row's is from the second.
  spec cent = denominator.value()
  spec errors = rounding_errors(cents, exact, cent)
  prove every at, rows in holders {
    rows.sum(row => errors[row]) == totals[at] * cent - subtotals[at].value()
  } by {
    rounding_errors_add_up(rows, cents, exact, cent)
  }

  prove holders.map(rows => rows.sum(row => errors[row]))
    == rounding_errors(totals, values_of(subtotals), cent)
  prove every at, rows in holders { is_fairly_rounded(rows.map(row => errors[row]), cent) } by {
    prove rows.map(row => errors[row]) == rounding_errors(paid[at], values_of(owed[at]), cent)
  }

  cents
}

// `total` is the amounts' sum, rounded either way. All are rounded down, and the cents that are
// left go to those that lost the most, or to the earlier of two that lost the same.
fn apportion(total: Int, numerators: [Integer], denominator: Integer) -> List<Int> {
  proved require denominator.value() > 0
  proved require every numerator in numerators { numerator.value() >= 0 }
  proved require is_within_a_cent(total, total_of(numerators), denominator.value())

  claim never panics except ["deep recursion"]
  claim result.size == numerators.size and result.sum() == total
  claim every i, cents in result {
    cents >= 0 and is_within_a_cent(cents, numerators[i].value(), denominator.value())
  }

  claim is_fairly_rounded(
    rounding_errors(result, values_of(numerators), denominator.value()),
    denominator.value(),
  )

  var cents = List<Int>(), losses = List<Integer>()
  for at, numerator in numerators {
    invariant cents.size == at and losses.size == at
    invariant every i in 0..at {
      is_split(numerators[i].value(), denominator.value(), cents[i], losses[i].value())
    }

    invariant cents.sum() * denominator.value() + total_of(losses) == total_of(numerators[..at])

    division = numerator.div_rem_floor(denominator) else panic("the denominator is positive")
    cents.push(division.quotient.to_int() else panic("no amount is more than the total"))
    losses.push(division.remainder)
  }

  left_over = total - cents.sum()
  by_loss = losses.sorted_indexes((a, b) => a.compare(b) > 0)
  proof enough_have_lost(losses, by_loss, left_over, denominator.value())
  spec rounded_down = cents
  for place in 0..left_over {
    invariant cents.size == losses.size and cents.sum() == rounded_down.sum() + place
    invariant every later in place..by_loss.size {
      cents[by_loss[later]] == rounded_down[by_loss[later]]
    }

    invariant every earlier in 0..place {
      cents[by_loss[earlier]] == rounded_down[by_loss[earlier]] + 1
    }

    invariant every i in 0..cents.size {
      cents[i] == rounded_down[i] or (cents[i] == rounded_down[i] + 1 and losses[i].value() > 0)
    }

    // No amount can pass the total, so this fits.
    proof item_within_sum(cents, by_loss[place])
    cents[by_loss[place]] += 1
  }

  // Only the first `left_over` by loss were rounded up.
  proof first_by_loss_is_fair(
    rounding_errors(cents, values_of(numerators), denominator.value()),
    losses,
    by_loss,
    left_over,
    denominator.value(),
  )

  cents
}
