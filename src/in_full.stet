// Pays an offer that covers the bonds and every preference, so that each row goes by the price.
part proofs/in_full

import big { Integer }
import ./cents { apportion_by_holder, compute_total_of, is_nearest_cent, is_within_a_cent }
import ./deal_terms { is_fair_to_preferred, is_paid_in_full, is_rounded_in_full, total_at, worth }
import ./partition { is_partition }
import ./price { Price }
import ./securities { Amount, Money, Outcome, Payment, Security }
import ./solver { price_at_cap, threshold_of }

// What becomes of a security at a price, and what it's due, on the scale of `Price.cent`.
data Due { outcome: Outcome, amount: Integer }

fn due_at(security: Security, price: Price) -> Due {
  claim is_chosen(result.outcome, security, price)
  claim result.amount.value() == worth(security, price) and result.amount.value() >= 0

  threshold = threshold_of(security)
  takes_part = price.is_above(threshold)
  share_value = threshold.shares.mul(price.micros)
  (outcome, amount): (Outcome, Integer) = match security {
    :shares(_) => (:sold, share_value)
    :options(_, _) if takes_part =>
      (:exercised, share_value.sub(threshold.micros.mul(price.shares)))
    :options(_, _) => (:lapsed, Integer.from_int(0))
    :bond(_, _) | :preferred(_, _) | :participating_to_cap(_, _) if takes_part =>
      (:converted, share_value)
    :bond(_, face_value) => (:repaid, scaled(face_value, price))
    :preferred(_, preference) => (:preference, scaled(preference.amount, price))
    :participating_to_cap(count, terms) if price.is_above(price_at_cap(count, terms)) =>
      (:capped, scaled(terms.cap, price))
    :participating(_, _) | :participating_to_cap(_, _) =>
      (:participated, share_value.add(scaled(security.owed(), price)))
  }

  Due { outcome, amount }
}

fn scaled(amount: Amount, price: Price) -> Integer { price.compute_cent().mul_int(amount.units) }

// The offer that a price makes, or none if that's above the largest amount.
pub fn offer_at(securities: [Security], price: Price) -> Amount? {
  claim never panics except ["deep recursion"]
  claim (result is none) == (total_at(securities, price) > Int.max_value())
  claim if result is some(offer) { offer.units == total_at(securities, price) }

  due = compute_total_of(securities.map(security => due_at(security, price).amount))
  prove due.value() == securities.sum(security => worth(security, price)) and due.value() >= 0
  cents =
    due.div_rounded(price.compute_cent(), :half_up) else panic("a price has at least one share")
  prove is_nearest_cent(cents.value(), due.value(), price.cent())
  Money.units(try cents.to_int())
}

pub fn pay_in_full(
  securities: [Security],
  holders: [List<Int>],
  offer: Amount,
  price: Price,
) -> List<Payment> {
  proved require is_partition(holders, securities.size)
  proved require is_within_a_cent(
    offer.units,
    securities.sum(security => worth(security, price)),
    price.cent(),
  )
  claim result.size == securities.size
    and result.sum(payment => payment.amount.units) == offer.units
  claim every i, security in securities { is_paid_in_full(security, result[i], price) }
  claim every i, security in securities { result[i].amount >= security.owed() }
  claim every i, security in securities { is_fair_to_preferred(security, result[i], price) }
  claim is_rounded_in_full(securities, holders, result, price)

  dues = securities.map(security => due_at(security, price))
  cents =
    apportion_by_holder(offer.units, dues.map(due => due.amount), price.compute_cent(), holders)
  payments = List.filled_by(securities.size, i => Payment {
    outcome: dues[i].outcome,
    amount: Money.units(cents[i]),
  })

  proof rounding_keeps_terms(securities, payments, price)
  payments
}
