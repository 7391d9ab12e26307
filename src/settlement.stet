// Shares an offer out: what becomes of each security, and what its holder is paid.
part proofs/settlement

import big { Integer }
import ./cents {
  apportion_by_holder, compute_total_of, holders_get_nearest, is_nearest_cent, is_within_a_cent,
  nearest_cent, total_of,
}
import ./deal_terms {
  cents_paid, is_fair_to_preferred, is_paid_in_full, is_paid_short, is_rounded_in_full,
  is_rounded_short, total_at, worth,
}
import ./partition { is_partition }
import ./price { Price }
import ./ranks {
  Shortfall, divides_the_ranks, is_shortfall, part_due, parts_add_up, shortfall_of, total_owed,
}
import ./securities { Amount, Money, Outcome, Payment, Security }
import ./solver { exact_price, price_at_cap, threshold_of }

// There's a payment for each security, in the same order.
pub data Settlement { price: Price, payments: List<Payment> }

// `holders` has the positions of each holder's securities, and only affects the spare cents.
pub fn settle(securities: [Security], holders: [List<Int>], offer: Amount) -> Settlement {
  require not securities.is_empty()
  proved require is_partition(holders, securities.size)

  claim never panics except ["deep recursion"]  // The big library recurses, on huge numbers.
  claim result.payments.size == securities.size
  claim result.payments.sum(payment => payment.amount.units) == offer.units

  // The price is exact: before any rounding, what everyone is due at it comes to the offer.
  claim if offer.units >= total_owed(securities) {
    securities.sum(security => worth(security, result.price)) == offer.units * result.price.cent()
      and every i, security in securities {
        is_paid_in_full(security, result.payments[i], result.price)
      }
  } else {
    result.price.micros.value() == 0 and every i, security in securities {
      is_paid_short(security, result.payments[i], securities, offer.units)
    }
  }

  claim match shortfall_of(securities, offer) {
    none => is_rounded_in_full(securities, holders, result.payments, result.price)
    some(shortfall) => is_rounded_short(securities, holders, result.payments, shortfall)
  }

  // Nobody is paid while a holder who ranks ahead of them is out of pocket.
  claim every i, senior in securities {
    every j, junior in securities {
      if result.payments[i].amount < senior.owed()
          and (junior is :shares(_) | :options(_, _) or junior.rank() > senior.rank()) {
        result.payments[j].amount == 0
      }
    }
  }

  // Preferred shares are never worse off than ordinary ones, and are never paid both ways.
  claim if offer.units >= total_owed(securities) {
    every i, security in securities {
      is_fair_to_preferred(security, result.payments[i], result.price)
    }
  }

  price = exact_price(securities, offer)
  payments = match shortfall_of(securities, offer) {
    none => pay_in_full(securities, holders, offer, price)
    some(shortfall) => pay_short(securities, holders, offer, shortfall)
  }

  Settlement { price, payments }
}

// The offer that a price makes, or none if that's above the largest amount.
pub fn offer_at(securities: [Security], price: Price) -> Amount? {
  claim never panics except ["deep recursion"]
  claim (result is none) == (total_at(securities, price) > Int.max_value())
  claim if result is some(offer) { offer.units == total_at(securities, price) }

  due = compute_total_of(securities.map(security => due_at(security, price).amount))
  prove due.value() == securities.sum(security => worth(security, price)) and due.value() >= 0
  cents =
    due.div_rounded(price.compute_cent(), :half_up) else panic("a price has at least one share")
  prove is_nearest_cent(cents.value(), due.value(), price.cent())
  prove cents.value() == total_at(securities, price) and cents.value() >= 0
  Money.units(try cents.to_int())
}

// Starts from the price, where `offer` is its `offer_at`. The holders share that offer, so each
// gets their nearest cent unless the payments then wouldn't add up to it.
pub fn settle_at(
  securities: [Security],
  holders: [List<Int>],
  offer: Amount,
  price: Price,
) -> Settlement {
  proved require is_partition(holders, securities.size)
  proved require offer.units == total_at(securities, price)

  claim never panics except ["deep recursion"]
  claim result.price == price and result.payments.size == securities.size
  claim result.payments.sum(payment => payment.amount.units) == offer.units
  claim every i, security in securities { is_paid_in_full(security, result.payments[i], price) }
  claim is_rounded_in_full(securities, holders, result.payments, price)

  // Each holder gets their nearest cent, whenever those add up to the offer.
  claim if holders.sum(rows => total_at(rows.map(row => securities[row]), price)) == offer.units {
    every rows in holders {
      rows.sum(row => result.payments[row].amount.units)
        == total_at(rows.map(row => securities[row]), price)
    }
  }

  // However low the price, no bond or preference is short.
  claim offer.units >= total_owed(securities)
  claim every i, security in securities {
    result.payments[i].amount >= security.owed()
      and is_fair_to_preferred(security, result.payments[i], price)
  }

  payments = pay_in_full(securities, holders, offer, price)
  proof nearest_if_they_add_up(securities, holders, payments, price)
  Settlement { price, payments }
}

fn pay_in_full(
  securities: [Security],
  holders: [List<Int>],
  offer: Amount,
  price: Price,
) -> List<Payment> {
  proved require is_partition(holders, securities.size)
  proved require is_within_a_cent(
    offer.units,
    securities.sum(security => worth(security, price)),
    price.cent(),
  )
  claim result.size == securities.size
    and result.sum(payment => payment.amount.units) == offer.units
  claim every i, security in securities { is_paid_in_full(security, result[i], price) }
  claim every i, security in securities { result[i].amount >= security.owed() }
  claim every i, security in securities { is_fair_to_preferred(security, result[i], price) }
  claim is_rounded_in_full(securities, holders, result, price)

  dues = securities.map(security => due_at(security, price))
  cents =
    apportion_by_holder(offer.units, dues.map(due => due.amount), price.compute_cent(), holders)
  payments = List.filled_by(securities.size, i => Payment {
    outcome: dues[i].outcome,
    amount: Money.units(cents[i]),
  })

  // Rounding moves no amount past a whole cent, such as a face value, a preference or a cap.
  prove every i, security in securities {
    is_paid_in_full(security, payments[i], price)
      and payments[i].amount >= security.owed()
      and is_fair_to_preferred(security, payments[i], price)
  } by {
    rounding_keeps_terms(security, payments[i], price)
  }

  payments
}

// The ranks ahead of the shortfall are paid in full, and its own rank shares what's left.
fn pay_short(
  securities: [Security],
  holders: [List<Int>],
  offer: Amount,
  shortfall: Shortfall,
) -> List<Payment> {
  proved require is_partition(holders, securities.size)
  proved require is_shortfall(shortfall, securities, offer.units)
  claim result.size == securities.size
    and result.sum(payment => payment.amount.units) == offer.units
  claim every i, security in securities {
    is_paid_short(security, result[i], securities, offer.units)
  }

  claim every i, security in securities {
    if security.rank() < shortfall.rank { result[i].amount == security.owed() }
  }

  claim every i, security in securities {
    if security.rank() > shortfall.rank or security.owed() == 0 { result[i].amount == 0 }
  }

  claim is_rounded_short(securities, holders, result, shortfall)

  dues = securities.map(security => due_when_short(security, shortfall))
  proof parts_add_up(securities, shortfall)
  prove total_of(dues) == securities.sum(security => part_due(security, shortfall))
  cents = apportion_by_holder(offer.units, dues, Integer.from_i128(shortfall.owed), holders)
  payments = List.filled_by(securities.size, i => Payment {
    outcome: outcome_when_short(securities[i], is_covered: securities[i].rank() < shortfall.rank),
    amount: Money.units(cents[i]),
  })

  prove every i, security in securities {
    is_paid_short(security, payments[i], securities, offer.units)
      and (security.rank() >= shortfall.rank or payments[i].amount == security.owed())
      and ((security.rank() <= shortfall.rank and security.owed() != 0) or payments[i].amount == 0)
  } by {
    rounding_keeps_ranks(security, payments[i], securities, offer.units, shortfall)
  }

  payments
}

fn due_when_short(security: Security, shortfall: Shortfall) -> Integer {
  claim result.value() == part_due(security, shortfall)

  if security.rank() > shortfall.rank { return Integer.from_int(0) }
  part = if security.rank() < shortfall.rank { shortfall.owed } else { shortfall.left }
  Integer.from_i128(part).mul_int(security.owed().units)
}

// What becomes of a security at a price, and what it's due, on the scale of `Price.cent`.
data Due { outcome: Outcome, amount: Integer }

fn due_at(security: Security, price: Price) -> Due {
  claim is_chosen(result.outcome, security, price)
  claim result.amount.value() == worth(security, price) and result.amount.value() >= 0

  threshold = threshold_of(security)
  takes_part = price.is_above(threshold)
  share_value = threshold.shares.mul(price.micros)
  (outcome, amount): (Outcome, Integer) = match security {
    :shares(_) => (:sold, share_value)
    :options(_, _) if takes_part =>
      (:exercised, share_value.sub(threshold.micros.mul(price.shares)))
    :options(_, _) => (:lapsed, Integer.from_int(0))
    :bond(_, _) | :preferred(_, _) | :participating_to_cap(_, _) if takes_part =>
      (:converted, share_value)
    :bond(_, face_value) => (:repaid, scaled(face_value, price))
    :preferred(_, preference) => (:preference, scaled(preference.amount, price))
    :participating_to_cap(count, terms) if price.is_above(price_at_cap(count, terms)) =>
      (:capped, scaled(terms.cap, price))
    :participating(_, _) | :participating_to_cap(_, _) =>
      (:participated, share_value.add(scaled(security.owed(), price)))
  }

  Due { outcome, amount }
}

fn scaled(amount: Amount, price: Price) -> Integer { price.compute_cent().mul_int(amount.units) }

table outcome_when_short(security: Security, is_covered: Bool) -> Outcome {
  :shares(_)                  | _     => :sold
  :options(_, _)              | _     => :lapsed
  :bond(_, _)                 | true  => :repaid
  :bond(_, _)                 | false => :part_repaid
  :preferred(_, _)            | true  => :preference
  :participating(_, _)        | true  => :participated
  :participating_to_cap(_, _) | true  => :participated
  _                           | false => :part_preference
}
