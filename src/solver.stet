// Finds the price at which what everyone is due adds up to the offer.
//
// Each security has a threshold, the price above which it takes part as shares. Between two
// neighboring thresholds the share count is fixed, so the price there is a single division.
part proofs/solver

import big { Integer }
import ./price { Price, micros_per_cent }
import ./securities { Amount, Security, ShareCount }

// What a security is worth at a price, in millionths, and times `price.shares` to keep it whole.
// Only claims use this, and it knows nothing of thresholds.
pub spec fn worth(security: Security, price: Price) -> Int {
  micros = price.micros.value()
  scale = price.shares.value()
  match security {
    :shares(count) => count * micros
    :options(count, exercise_price) => count * max(micros - exercise_price.units * scale, 0)
    :bond(count, face_value) => max(count * micros, face_value.units * 10_000 * scale)
    :preferred(count, preference) => max(count * micros, preference.amount.units * 10_000 * scale)
    :participating(count, preference) => preference.amount.units * 10_000 * scale + count * micros
  }
}

// In cents.
pub spec fn total_owed(securities: [Security]) -> Int {
  securities.sum(security => security.owed().units)
}

// Its `micros` is what the holder gives up to take part, and its `shares` is what they get for
// that.
pub fn threshold_of(security: Security) -> Price {
  claim is_threshold(result, security)

  match security {
    :shares(count) | :participating(count, _) => per_share(0, count)
    :options(count, exercise_price) => {
      Price(Integer.from_int(exercise_price.units).mul_int(count), Integer.from_int(count))
    }
    :bond(count, face_value) => per_share(face_value, count)
    :preferred(count, preference) => per_share(preference.amount, count)
  }
}

fn per_share(amount: Amount, count: ShareCount) -> Price {
  Price(Integer.from_int(amount.units).mul_int(micros_per_cent), Integer.from_int(count))
}

// All the face values and preferences, in cents.
pub fn owed_to(securities: [Security]) -> Integer {
  claim result.value() == total_owed(securities)

  var owed = Integer.from_int(0)
  for security in securities { owed = owed.add_int(security.owed().units) }
  owed
}

pub fn exact_price(securities: [Security], offer: Amount) -> Price {
  require not securities.is_empty()

  claim if offer.units >= total_owed(securities) {
    securities.sum(security => worth(security, result))
      == offer.units * 10_000 * result.shares.value()
  }

  claim if offer.units <= total_owed(securities) { result.micros.value() == 0 }

  surplus = Integer.from_int(offer.units).sub(owed_to(securities)).mul_int(micros_per_cent)
  if surplus.sign() <= 0 {
    zero = Price.zero()
    proof worth_at_zero(securities, zero)  // This covers an offer that's just what's owed.
    return zero
  }

  var thresholds = securities.map(security => threshold_of(security))
  spec unsorted = thresholds
  proof can_be_sorted(thresholds)
  thresholds.sort_with((a, b) => b.is_above(a))
  price = climb(thresholds, surplus)

  // Sorting the thresholds doesn't change what they gain in all.
  proof permutation_sum(thresholds, unsorted, threshold => gain(threshold, price))
  proof worth_is_owed_and_gains(securities, unsorted, price)

  // The surplus is what's left after the face values and preferences.
  prove surplus.value() == (offer.units - total_owed(securities)) * 10_000

  // The gains use up just that much.
  prove unsorted.sum(threshold => gain(threshold, price)) == surplus.value() * price.shares.value()
  price
}

// Lets the securities in from the lowest threshold up. Each one lowers the price, but never as far
// as its own threshold, so none has to be let out again.
fn climb(thresholds: [Price], surplus: Integer) -> Price {
  proved require surplus.value() > 0 and is_rising(thresholds)
  claim thresholds.sum(threshold => gain(threshold, result))
    == surplus.value() * result.shares.value()

  var price = Price(surplus.add(thresholds[0].micros), thresholds[0].shares), admitted = 1
  while admitted < thresholds.size and price.is_above(thresholds[admitted]) {
    // The price stays above every threshold that has been let in.
    invariant 1 <= admitted <= thresholds.size and price.exceeds(thresholds[admitted - 1])
    invariant price.micros.value() == surplus.value() + total_micros(thresholds[..admitted])
    invariant price.shares.value() == total_shares(thresholds[..admitted])

    price = price.pooled_with(thresholds[admitted])
    admitted += 1
  }

  proof gains_in_interval(thresholds, admitted, price)
  price
}

// No second price uses up the same offer, so the order of the rows can't change the price.
pub proof fn price_is_unique(securities: [Security], offer: Amount, a: Price, b: Price) {
  require securities.any(security => security is :shares(_))
  require securities.sum(security => worth(security, a)) == offer.units * 10_000 * a.shares.value()
  require securities.sum(security => worth(security, b)) == offer.units * 10_000 * b.shares.value()
  claim not a.exceeds(b) and not b.exceeds(a)

  if a.exceeds(b) { total_rises(securities, a, b) }
  if b.exceeds(a) { total_rises(securities, b, a) }
}
