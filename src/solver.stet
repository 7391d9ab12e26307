// Finds the price at which what everyone is due adds up to the offer.
//
// A security's shares start to take part above a threshold, and may drop out above another. Between
// two neighboring thresholds the share count is fixed, so the price there is a single division.
part proofs/solver

import big { Integer }
import ./price { Price, micros_per_cent }
import ./securities { Amount, CappedPreference, Security, ShareCount }

// Above `threshold`, its shares take part, or drop out and keep what they're worth there.
type Step { threshold: Price, drops_out: Bool = false }

// What a security is worth at a price, in millionths, and times `price.shares` to keep it whole.
// Only claims use this, and it knows nothing of thresholds.
pub spec fn worth(security: Security, price: Price) -> Int {
  micros = price.micros.value()
  scale = price.shares.value()
  match security {
    :shares(count) => count * micros
    :options(count, exercise_price) => count * max(micros - exercise_price.units * scale, 0)
    :bond(count, face_value) => max(count * micros, face_value.units * 10_000 * scale)
    :preferred(count, preference) => max(count * micros, preference.amount.units * 10_000 * scale)
    :participating(count, preference) => preference.amount.units * 10_000 * scale + count * micros
    :participating_to_cap(count, terms) => {
      uncapped = terms.preference.amount.units * 10_000 * scale + count * micros
      max(min(uncapped, terms.cap.units * 10_000 * scale), count * micros)
    }
  }
}

// In cents.
pub spec fn total_owed(securities: [Security]) -> Int {
  securities.sum(security => security.owed().units)
}

// The price above which a security takes part for good. Its `micros` is what the holder gives up to
// take part, and its `shares` is what they get for that.
pub fn threshold_of(security: Security) -> Price {
  claim is_threshold(result, security)

  match security {
    :shares(count) | :participating(count, _) => per_share(0, count)
    :options(count, exercise_price) => {
      Price(Integer.from_int(exercise_price.units).mul_int(count), Integer.from_int(count))
    }
    :bond(count, face_value) => per_share(face_value, count)
    :preferred(count, preference) => per_share(preference.amount, count)
    :participating_to_cap(count, terms) => per_share(terms.cap, count)
  }
}

// Above this price, a preference and these shares together would come to more than the cap.
pub fn price_at_cap(count: ShareCount, terms: CappedPreference) -> Price {
  per_share(terms.cap - terms.preference.amount, count)
}

fn per_share(amount: Amount, count: ShareCount) -> Price {
  Price(Integer.from_int(amount.units).mul_int(micros_per_cent), Integer.from_int(count))
}

fn steps_of(security: Security) -> List<Step> {
  last = Step { threshold: threshold_of(security) }
  :participating_to_cap(count, terms) = security else return [last]

  // These shares take part from the start, drop out at their cap, and come back when they convert.
  [
    Step { threshold: per_share(0, count) },
    Step { threshold: price_at_cap(count, terms), drops_out: true },
    last,
  ]
}

// All the face values and preferences, in cents.
pub fn owed_to(securities: [Security]) -> Integer {
  claim result.value() == total_owed(securities)

  var owed = Integer.from_int(0)
  for security in securities { owed = owed.add_int(security.owed().units) }
  owed
}

pub fn exact_price(securities: [Security], offer: Amount) -> Price {
  require not securities.is_empty()

  claim if offer.units >= total_owed(securities) {
    securities.sum(security => worth(security, result))
      == offer.units * 10_000 * result.shares.value()
  }

  claim if offer.units <= total_owed(securities) { result.micros.value() == 0 }

  surplus = Integer.from_int(offer.units).sub(owed_to(securities)).mul_int(micros_per_cent)
  if surplus.sign() <= 0 {
    zero = Price.zero()
    proof worth_at_zero(securities, zero)  // This covers an offer that's just what's owed.
    return zero
  }

  var steps = securities.flat_map(security => steps_of(security))
  steps.sort_with((a, b) => b.threshold.is_above(a.threshold))
  climb(steps, surplus)
}

// Takes the steps from the lowest threshold up, while `micros / shares` is above the next one. A
// step moves that price, but never down to its own threshold, so none has to be taken back. It
// isn't a Price until the end, since there may be no shares partway through steps that tie.
fn climb(steps: [Step], surplus: Integer) -> Price {
  proved require surplus.value() > 0 and is_rising(steps) and net_shares(steps) > 0
  claim steps.sum(step => gain(step, result)) == surplus.value() * result.shares.value()

  var micros = surplus, shares = Integer.from_int(0)
  for step in steps {
    threshold = step.threshold
    if micros.mul(threshold.shares).compare(threshold.micros.mul(shares)) <= 0 { break }

    if step.drops_out {
      (micros, shares) = (micros.sub(threshold.micros), shares.sub(threshold.shares))
    } else {
      (micros, shares) = (micros.add(threshold.micros), shares.add(threshold.shares))
    }
  }

  Price(micros, shares)
}

// No second price uses up the same offer, so the order of the rows can't change the price.
pub proof fn price_is_unique(securities: [Security], offer: Amount, a: Price, b: Price) {
  require securities.any(security => security is :shares(_))
  require securities.sum(security => worth(security, a)) == offer.units * 10_000 * a.shares.value()
  require securities.sum(security => worth(security, b)) == offer.units * 10_000 * b.shares.value()
  claim not a.exceeds(b) and not b.exceeds(a)

  if a.exceeds(b) { total_rises(securities, a, b) }
  if b.exceeds(a) { total_rises(securities, b, a) }
}
