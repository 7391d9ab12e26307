// Why the cents that are left over go to the right amounts, and never to one that was already
// whole.
part of cents

spec fn is_split(numerator: Int, denominator: Int, quotient: Int, remainder: Int) -> Bool {
  quotient * denominator + remainder == numerator and quotient >= 0 and 0 <= remainder < denominator
}

// Each loss is under a cent, so it takes at least `left_over` of them to come within a cent of
// that.
proof fn enough_have_lost(losses: [Integer], by_loss: [Int], left_over: Int, cent: Int) {
  require cent > 0, is_within_a_cent(left_over, total_of(losses), cent)
  require every loss in losses { 0 <= loss.value() < cent }
  require by_loss.all_distinct(at => at), every at in 0..losses.size { by_loss.has(at) }
  require by_loss.size == losses.size, every at in by_loss { 0 <= at < losses.size }
  require every i in 0..by_loss.size {
    every j in 0..i { losses[by_loss[j]].value() >= losses[by_loss[i]].value() }
  }

  claim 0 <= left_over <= losses.size
  claim every place in 0..left_over { losses[by_loss[place]].value() > 0 }

  sum_bounds(losses, loss => loss.value(), 0, cent)
  prove every at in by_loss + range_list(0, losses.size) {
    by_loss.count_of(at) == range_list(0, losses.size).count_of(at)
  } by {
    counted_once(by_loss, at)
  }

  permutation_sum(by_loss, range_list(0, losses.size), at => losses[at].value())

  // If the last to get a cent had lost nothing, the losses would add up to too little.
  if left_over > 0 and losses[by_loss[left_over - 1]].value() == 0 {
    sum_bounds(by_loss[..left_over - 1], at => losses[at].value(), 0, cent)
    sum_bounds(by_loss[left_over - 1..], at => losses[at].value(), 0, 0)
  }
}

proof fn counted_once(indexes: [Int], at: Int) {
  require indexes.all_distinct(index => index)
  claim indexes.count_of(at) == if indexes.has(at) { 1 } else { 0 }
}

proof fn item_within_sum(amounts: [Int], at: Int) {
  require 0 <= at < amounts.size, every amount in amounts { amount >= 0 }
  claim amounts[at] <= amounts.sum()
}

proof fn first_by_loss_is_fair(
  errors: [Int],
  losses: [Integer],
  by_loss: [Int],
  left_over: Int,
  cent: Int,
) {
  require errors.size == losses.size, by_loss.size == losses.size, 0 <= left_over <= losses.size
  require every loss in losses { 0 <= loss.value() < cent }
  require every at in by_loss { 0 <= at < losses.size },
    every at in 0..losses.size { by_loss.has(at) }
  require every i in 0..by_loss.size {
    every j in 0..i {
      losses[by_loss[j]].value() > losses[by_loss[i]].value()
        or (losses[by_loss[j]].value() == losses[by_loss[i]].value() and by_loss[j] < by_loss[i])
    }
  }

  require every place, at in by_loss {
    errors[at] == if place < left_over { cent - losses[at].value() } else { -losses[at].value() }
  }

  claim is_fairly_rounded(errors, cent)
}

// The error of some rows together is all that they're paid, less all that they're due.
pub proof fn rounding_errors_add_up(rows: [Int], paid: [Int], due: [Int], cent: Int) {
  require paid.size == due.size, every row in rows { 0 <= row < paid.size }

  spec errors = rounding_errors(paid, due, cent)
  claim rows.sum(row => errors[row])
    == rows.sum(row => paid[row]) * cent - rows.sum(row => due[row])

  if rows.size > 0 {
    rounding_errors_add_up(rows[..rows.size - 1], paid, due, cent)
  }
}

// If the holders' nearest cents add up to what's paid, those are what they get.
pub proof fn holders_get_nearest(holders: [List<Int>], paid: [Int], due: [Int], cent: Int) {
  require cent > 0, is_rounded_by_holder(paid, due, cent, holders)
  require holders.sum(rows => nearest_cent(rows.sum(row => due[row]), cent)) == paid.sum()
  claim every rows in holders {
    rows.sum(row => paid[row]) == nearest_cent(rows.sum(row => due[row]), cent)
  }

  errors = rounding_errors(paid, due, cent)
  subtotals_add_up(holders, paid)

  fair_is_nearest(
    holders.map(rows => rows.sum(row => errors[row])),
    holders.map(rows => rows.sum(row => paid[row])),
    holders.map(rows => rows.sum(row => due[row])),
    holders.map(rows => nearest_cent(rows.sum(row => due[row]), cent)),
    cent,
  )
}

// One amount could only be paid more than its nearest cent if another were paid less, and the
// second would have had the better right to that cent.
proof fn fair_is_nearest(errors: [Int], paid: [Int], due: [Int], nearest: [Int], cent: Int) {
  require cent > 0, paid.size == errors.size, due.size == errors.size, nearest.size == errors.size
  require every i, error in errors {
    error == paid[i] * cent - due[i]
      and -cent < error < cent
      and is_nearest_cent(nearest[i], due[i], cent)
  }

  require is_fairly_rounded(errors, cent), paid.sum() == nearest.sum()
  claim paid == nearest

  // The first would have lost under half a cent by rounding down, and the second lost at least
  // half.
  prove every i, error in errors {
    if paid[i] > nearest[i] { 2 * error > cent }
  }

  prove every i, error in errors {
    if paid[i] < nearest[i] { 2 * error <= -cent }
  }
}
