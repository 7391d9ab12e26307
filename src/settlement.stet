// Shares an offer out: what becomes of each security, and what its holder is paid.
part proofs/settlement

import big { Integer }
import ./cents { apportion_by_holder, is_rounded_by_holder, is_within_a_cent, total_of }
import ./partition { is_partition }
import ./price { Price, micros_per_cent }
import ./securities { Amount, Money, Outcome, Payment, Security }
import ./solver { owed_to, exact_price, threshold_of, total_owed, worth }

// There's a payment for each security, in the same order.
pub data Settlement { price: Price, payments: List<Payment> }

// The terms of each security, when the offer covers the bonds.
pub spec fn is_paid_in_full(security: Security, payment: Payment, price: Price) -> Bool {
  micros = price.micros.value()
  scale = price.shares.value()
  cent = 10_000 * scale
  paid = payment.amount.units
  match security {
    :shares(count) => payment.outcome is :sold and is_within_a_cent(paid, count * micros, cent)
    :options(count, exercise_price) => {
      spread = micros - exercise_price.units * scale
      if spread > 0 {
        payment.outcome is :exercised and is_within_a_cent(paid, count * spread, cent)
      } else {
        payment.outcome is :lapsed and paid == 0
      }
    }
    :bond(count, face_value) => {
      if count * micros > face_value.units * cent {
        payment.outcome is :converted and is_within_a_cent(paid, count * micros, cent)
      } else {
        payment.outcome is :repaid and paid == face_value.units
      }
    }
  }
}

// The terms of each security, when the offer is less than the bonds' `debt`. Both are in cents.
pub spec fn is_paid_short(security: Security, payment: Payment, offer: Int, debt: Int) -> Bool {
  paid = payment.amount.units
  match security {
    :shares(_) => payment.outcome is :sold and paid == 0
    :options(_, _) => payment.outcome is :lapsed and paid == 0
    :bond(_, face_value) => {
      payment.outcome is :part_repaid and is_within_a_cent(paid, face_value.units * offer, debt)
    }
  }
}

// True if the spare cents went to the right holders and rows, when the offer covers the bonds.
pub spec fn is_rounded_in_full(
  securities: [Security],
  holders: [List<Int>],
  payments: [Payment],
  price: Price,
) -> Bool {
  cent = 10_000 * price.shares.value()
  payments.size == securities.size
    and is_rounded_by_holder(
      range_list(0, payments.size)
        .map(i => payments[i].amount.units * cent - worth(securities[i], price)),
      holders,
      cent,
    )
}

// The same, when it doesn't.
pub spec fn is_rounded_short(
  securities: [Security],
  holders: [List<Int>],
  payments: [Payment],
  offer: Int,
) -> Bool {
  debt = total_owed(securities)
  payments.size == securities.size
    and is_rounded_by_holder(
      range_list(0, payments.size)
        .map(i => payments[i].amount.units * debt - securities[i].owed().units * offer),
      holders,
      debt,
    )
}

// `holders` has the positions of each holder's securities, and only affects the spare cents.
pub fn settle(securities: [Security], holders: [List<Int>], offer: Amount) -> Settlement {
  require not securities.is_empty()
  proved require is_partition(holders, securities.size)

  claim never panics except ["deep recursion"]  // The big library recurses, on huge numbers.
  claim result.payments.size == securities.size
  claim result.payments.sum(payment => payment.amount.units) == offer.units

  // The price is exact: before any rounding, what everyone is due at it comes to the offer.
  claim if offer.units >= total_owed(securities) {
    securities.sum(security => worth(security, result.price))
        == offer.units * 10_000 * result.price.shares.value()
      and every i, security in securities {
        is_paid_in_full(security, result.payments[i], result.price)
      }
  } else {
    result.price.micros.value() == 0 and every i, security in securities {
      is_paid_short(security, result.payments[i], offer.units, total_owed(securities))
    }
  }

  claim if offer.units >= total_owed(securities) {
    is_rounded_in_full(securities, holders, result.payments, result.price)
  } else {
    is_rounded_short(securities, holders, result.payments, offer.units)
  }

  // Nobody who ranks below the bonds is paid while a bondholder is out of pocket.
  claim every i, bond in securities {
    every j, other in securities {
      if result.payments[i].amount < bond.owed() and other is not :bond(_, _) {
        result.payments[j].amount == 0
      }
    }
  }

  price = exact_price(securities, offer)
  debt = owed_to(securities)
  is_short = debt.compare(Integer.from_int(offer.units)) > 0
  payments = if is_short {
    pay_short(securities, holders, offer, debt)
  } else {
    pay_in_full(securities, holders, offer, price)
  }

  Settlement { price, payments }
}

fn pay_in_full(
  securities: [Security],
  holders: [List<Int>],
  offer: Amount,
  price: Price,
) -> List<Payment> {
  proved require is_partition(holders, securities.size)
  proved require securities.sum(security => worth(security, price))
    == offer.units * 10_000 * price.shares.value()
  claim result.size == securities.size
    and result.sum(payment => payment.amount.units) == offer.units
  claim every i, security in securities { is_paid_in_full(security, result[i], price) }
  claim every i, security in securities { result[i].amount >= security.owed() }
  claim is_rounded_in_full(securities, holders, result, price)

  dues = securities.map(security => due_at(security, price))
  cents = apportion_by_holder(offer.units, dues, price.shares.mul_int(micros_per_cent), holders)
  payments = List.filled_by(securities.size, i => Payment {
    outcome: outcome_at(securities[i], price),
    amount: Money.units(cents[i]),
  })

  prove every i, security in securities {
    is_paid_in_full(security, payments[i], price) and payments[i].amount >= security.owed()
  } by {
    rounding_keeps_terms(security, payments[i], price)
  }

  payments
}

// The bonds rank equally, and take the whole offer by face value.
fn pay_short(
  securities: [Security],
  holders: [List<Int>],
  offer: Amount,
  debt: Integer,
) -> List<Payment> {
  proved require is_partition(holders, securities.size)
  proved require debt.value() == total_owed(securities) and offer.units < debt.value()
  claim result.size == securities.size
    and result.sum(payment => payment.amount.units) == offer.units
  claim every i, security in securities {
    is_paid_short(security, result[i], offer.units, debt.value())
  }

  claim is_rounded_short(securities, holders, result, offer.units)

  dues = securities.map(security => Integer.from_int(security.owed().units).mul_int(offer.units))
  proof sum_scaled(
    securities,
    offer.units,
    security => security.owed().units,
    security => security.owed().units * offer.units,
  )
  cents = apportion_by_holder(offer.units, dues, debt, holders)
  List.filled_by(securities.size, i => Payment {
    outcome: outcome_when_short(securities[i]),
    amount: Money.units(cents[i]),
  })
}

// What a security is due at a price, in millionths times `price.shares`.
fn due_at(security: Security, price: Price) -> Integer {
  claim result.value() == worth(security, price) and result.value() >= 0

  threshold = threshold_of(security)
  given_up = threshold.micros.mul(price.shares)
  as_shares = threshold.shares.mul(price.micros)
  takes_part = price.is_above(threshold)
  match security {
    :shares(_) => as_shares
    :options(_, _) => if takes_part { as_shares.sub(given_up) } else { Integer.from_int(0) }
    :bond(_, _) => if takes_part { as_shares } else { given_up }
  }
}

fn outcome_at(security: Security, price: Price) -> Outcome {
  claim is_chosen(result, security, price)

  takes_part = price.is_above(threshold_of(security))
  match security {
    :shares(_) => :sold
    :options(_, _) => if takes_part { :exercised } else { :lapsed }
    :bond(_, _) => if takes_part { :converted } else { :repaid }
  }
}

table outcome_when_short(security: Security) -> Outcome {
  :shares(_)     => :sold
  :options(_, _) => :lapsed
  :bond(_, _)    => :part_repaid
}
