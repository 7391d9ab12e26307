// Rounds exact amounts to whole cents without changing their total.
part proofs/cents

import big { Integer }

// True if `cents` is `numerator / denominator` rounded up or down, and so equal to it if it's
// whole.
pub spec fn is_within_a_cent(cents: Int, numerator: Int, denominator: Int) -> Bool {
  numerator - denominator < cents * denominator < numerator + denominator
}

// True if whoever was rounded up would have lost more by rounding down than whoever was rounded
// down, or as much and came first. A gain is what was paid less what was due, where `cent` is one
// cent.
pub spec fn is_fairly_rounded(gains: [Int], cent: Int) -> Bool {
  every up in 0..gains.size {
    every down in 0..gains.size {
      if gains[up] > 0 and gains[down] <= 0 {
        cent - gains[up] > -gains[down] or (cent - gains[up] == -gains[down] and up < down)
      }
    }
  }
}

// Each amount is a numerator over `denominator`, in cents. All are rounded down, and the cents that
// are left go to those that lost the most, or to the earlier of two that lost the same.
pub fn apportion(total: Int, numerators: [Integer], denominator: Integer) -> List<Int> {
  proved require denominator.value() > 0
  proved require every numerator in numerators { numerator.value() >= 0 }
  proved require total_of(numerators) == total * denominator.value()

  claim result.size == numerators.size and result.sum() == total
  claim every i, cents in result {
    cents >= 0 and is_within_a_cent(cents, numerators[i].value(), denominator.value())
  }

  claim is_fairly_rounded(
    range_list(0, result.size).map(i => result[i] * denominator.value() - numerators[i].value()),
    denominator.value(),
  )

  var cents = List<Int>(), losses = List<Integer>()
  for at, numerator in numerators {
    invariant cents.size == at and losses.size == at
    invariant every i in 0..at {
      is_split(numerators[i].value(), denominator.value(), cents[i], losses[i].value())
    }

    invariant cents.sum() * denominator.value() + total_of(losses) == total_of(numerators[..at])

    division = numerator.div_rem_floor(denominator) else panic("the denominator is positive")
    cents.push(division.quotient.to_int() else panic("no amount is more than the total"))
    losses.push(division.remainder)
  }

  left_over = total - cents.sum()
  by_loss = losses.sorted_indexes((a, b) => a.compare(b) > 0)
  proof enough_have_lost(losses, by_loss, left_over, denominator.value())
  spec rounded_down = cents
  for rank in 0..left_over {
    invariant cents.size == losses.size and cents.sum() == rounded_down.sum() + rank
    invariant every later in rank..by_loss.size {
      cents[by_loss[later]] == rounded_down[by_loss[later]]
    }

    invariant every earlier in 0..rank {
      cents[by_loss[earlier]] == rounded_down[by_loss[earlier]] + 1
    }

    invariant every i in 0..cents.size {
      cents[i] == rounded_down[i] or (cents[i] == rounded_down[i] + 1 and losses[i].value() > 0)
    }

    cents[by_loss[rank]] += 1
  }

  cents
}

pub spec fn total_of(numbers: [Integer]) -> Int { numbers.sum(number => number.value()) }
