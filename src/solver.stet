// Finds the price at which what everyone is due adds up to the offer.
//
// A security's shares start to take part above a threshold, and may drop out above another. Between
// two neighboring thresholds the share count is fixed, so the price there is a single division.
part proofs/solver

import big { Integer }
import ./deal_terms { worth }
import ./price { Price, micros_per_cent }
import ./ranks { compute_total_owed, total_owed }
import ./securities { Amount, CappedPreference, Security, ShareCount }

// Above `threshold`, its shares take part, or drop out and keep what they're worth there.
type Step { threshold: Price, drops_out: Bool = false }

// The price above which a security takes part for good. Its `micros` is what the holder gives up to
// take part, and its `shares` is what they get for that.
pub fn threshold_of(security: Security) -> Price {
  claim is_threshold(result, security)

  match security {
    :shares(count) | :participating(count, _) => spread_over(0, count)
    :options(count, exercise_price) => {
      Price(Integer.from_int(exercise_price.units).mul_int(count), Integer.from_int(count))
    }
    :bond(count, face_value) => spread_over(face_value, count)
    :preferred(count, preference) => spread_over(preference.amount, count)
    :participating_to_cap(count, terms) => spread_over(terms.cap, count)
  }
}

// Above this price, a preference and these shares together would come to more than the cap.
pub fn price_at_cap(count: ShareCount, terms: CappedPreference) -> Price {
  claim result.micros.value() == (terms.cap.units - terms.preference.amount.units) * 10_000
  claim result.shares.value() == count

  spread_over(terms.cap - terms.preference.amount, count)
}

fn spread_over(amount: Amount, count: ShareCount) -> Price {
  Price(Integer.from_int(amount.units).mul_int(micros_per_cent), Integer.from_int(count))
}

fn steps_of(security: Security) -> List<Step> {
  claim are_steps(result, security)
  claim every step in result { is_small(step.threshold) }

  last = Step { threshold: threshold_of(security) }
  :participating_to_cap(count, terms) = security else return [last]

  // These shares take part from the start, drop out at their cap, and come back when they convert.
  [
    Step { threshold: spread_over(0, count) },
    Step { threshold: price_at_cap(count, terms), drops_out: true },
    last,
  ]
}

pub fn exact_price(securities: [Security], offer: Amount) -> Price {
  require not securities.is_empty()

  claim if offer.units >= total_owed(securities) {
    securities.sum(security => worth(security, result)) == offer.units * result.cent()
  }

  claim if offer.units <= total_owed(securities) { result.micros.value() == 0 }

  surplus =
    Integer.from_int(offer.units).sub(compute_total_owed(securities)).mul_int(micros_per_cent)
  if surplus.sign() <= 0 {
    zero = Price.zero()
    proof worth_at_zero(securities, zero)  // This covers an offer that's just what's owed.
    return zero
  }

  var steps = securities.flat_map(security => steps_of(security))
  spec unsorted = steps
  prove every step in steps { is_small(step.threshold) }
  proof can_be_sorted(steps)
  steps.sort_with((a, b) => b.threshold.is_above(a.threshold))
  prove is_rising(steps)

  // After the last step, every security takes part.
  proof all_take_part_in_the_end(securities)
  proof permutation_sum(steps, unsorted, step => direction(step) * step.threshold.shares.value())
  price = climb(steps, surplus)

  // Sorting the steps doesn't change what they add in all.
  proof permutation_sum(steps, unsorted, step => added_worth(step, price))
  proof total_is_owed_and_added(securities, price)

  // The surplus is what's left after the face values and preferences.
  prove surplus.value() == (offer.units - total_owed(securities)) * 10_000

  // The steps add just that much.
  prove unsorted.sum(step => added_worth(step, price)) == surplus.value() * price.shares.value()
  price
}

// Takes the steps from the lowest threshold up, while `micros / shares` is above the next one. A
// step moves that price, but never down to its own threshold, so none has to be taken back. It
// isn't a Price until the end, since there may be no shares partway through steps that tie.
fn climb(steps: [Step], surplus: Integer) -> Price {
  proved require surplus.value() > 0 and is_rising(steps) and net_shares(steps) > 0
  claim steps.sum(step => added_worth(step, result)) == surplus.value() * result.shares.value()

  var micros = surplus, shares = Integer.from_int(0), taken = 0
  while taken < steps.size and fraction_is_above(micros, shares, steps[taken].threshold) {
    invariant micros.value() == surplus.value() + net_micros(steps[..taken])
    invariant shares.value() == net_shares(steps[..taken])

    // The price stays above the threshold of every step that has been taken.
    invariant taken == 0
      or fraction_exceeds(micros.value(), shares.value(), steps[taken - 1].threshold)

    step = steps[taken]
    if step.drops_out {
      (micros, shares) = (micros.sub(step.threshold.micros), shares.sub(step.threshold.shares))
    } else {
      (micros, shares) = (micros.add(step.threshold.micros), shares.add(step.threshold.shares))
    }

    taken += 1
  }

  prove taken >= 1
  proof stops_at_a_price(steps, taken, micros.value(), shares.value())
  price = Price(micros, shares)
  proof added_in_interval(steps, taken, price)
  price
}

// `Price.is_above`, for a fraction that may have no shares, and so isn't a Price yet.
fn fraction_is_above(micros: Integer, shares: Integer, threshold: Price) -> Bool {
  claim result == fraction_exceeds(micros.value(), shares.value(), threshold)

  micros.mul(threshold.shares).compare(threshold.micros.mul(shares)) > 0
}

// No second price uses up the same offer, so the order of the rows can't change the price.
pub proof fn price_is_unique(securities: [Security], offer: Amount, a: Price, b: Price) {
  require securities.any(security => security is :shares(_))
  require securities.sum(security => worth(security, a)) == offer.units * a.cent()
  require securities.sum(security => worth(security, b)) == offer.units * b.cent()
  claim not a.exceeds(b) and not b.exceeds(a)

  if a.exceeds(b) { total_rises(securities, a, b) }
  if b.exceeds(a) { total_rises(securities, b, a) }
}
