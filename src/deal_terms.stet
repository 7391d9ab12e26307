// The deal's terms: what each security is due, and which payments are right. None of this runs. The
// claims hold the code that pays to it, so it's kept apart from that code, and knows nothing of
// thresholds.
import ./cents { is_rounded_by_holder, is_within_a_cent, nearest_cent }
import ./price { Price }
import ./ranks { Shortfall, owed_through, part_due }
import ./securities { Payment, Security }

// What a security is worth at a price, in millionths, and times `price.shares` to keep it whole.
pub spec fn worth(security: Security, price: Price) -> Int {
  micros = price.micros.value()
  scale = price.shares.value()
  match security {
    :shares(count) => count * micros
    :options(count, exercise_price) => count * max(micros - exercise_price.units * scale, 0)
    :bond(count, face_value) => max(count * micros, face_value.units * price.cent())
    :preferred(count, preference) => max(count * micros, preference.amount.units * price.cent())
    :participating(count, preference) => preference.amount.units * price.cent() + count * micros
    :participating_to_cap(count, terms) => {
      uncapped = terms.preference.amount.units * price.cent() + count * micros
      max(min(uncapped, terms.cap.units * price.cent()), count * micros)
    }
  }
}

// What these securities are due together at a price, to the nearest cent.
pub spec fn total_at(securities: [Security], price: Price) -> Int {
  nearest_cent(securities.sum(security => worth(security, price)), price.cent())
}

// The terms of each security, when the offer covers the bonds and every preference.
pub spec fn is_paid_in_full(security: Security, payment: Payment, price: Price) -> Bool {
  micros = price.micros.value()
  scale = price.shares.value()
  cent = price.cent()
  paid = payment.amount.units
  match security {
    :shares(count) => payment.outcome is :sold and is_within_a_cent(paid, count * micros, cent)
    :options(count, exercise_price) => {
      spread = micros - exercise_price.units * scale
      if spread > 0 {
        payment.outcome is :exercised and is_within_a_cent(paid, count * spread, cent)
      } else {
        payment.outcome is :lapsed and paid == 0
      }
    }
    :bond(count, face_value) => {
      if count * micros > face_value.units * cent {
        payment.outcome is :converted and is_within_a_cent(paid, count * micros, cent)
      } else {
        payment.outcome is :repaid and paid == face_value.units
      }
    }
    :preferred(count, preference) => {
      if count * micros > preference.amount.units * cent {
        payment.outcome is :converted and is_within_a_cent(paid, count * micros, cent)
      } else {
        payment.outcome is :preference and paid == preference.amount.units
      }
    }
    :participating(count, preference) => {
      payment.outcome is :participated
        and is_within_a_cent(paid, preference.amount.units * cent + count * micros, cent)
    }
    :participating_to_cap(count, terms) => {
      uncapped = terms.preference.amount.units * cent + count * micros
      if count * micros > terms.cap.units * cent {
        payment.outcome is :converted and is_within_a_cent(paid, count * micros, cent)
      } else if uncapped > terms.cap.units * cent {
        payment.outcome is :capped and paid == terms.cap.units
      } else {
        payment.outcome is :participated and is_within_a_cent(paid, uncapped, cent)
      }
    }
  }
}

// The terms of each security, when an offer of this many cents doesn't cover all that.
pub spec fn is_paid_short(
  security: Security,
  payment: Payment,
  securities: [Security],
  offer: Int,
) -> Bool {
  paid = payment.amount.units
  owed = security.owed().units
  earlier = owed_through(securities, security.rank() - 1)
  with_own_rank = owed_through(securities, security.rank())
  is_short = offer < with_own_rank
  is_right_amount = if not is_short {
    paid == owed
  } else if offer <= earlier {
    paid == 0
  } else {
    is_within_a_cent(paid, owed * (offer - earlier), with_own_rank - earlier)
  }

  is_right_amount and match security {
    :shares(_) => payment.outcome is :sold and paid == 0
    :options(_, _) => payment.outcome is :lapsed and paid == 0
    :bond(_, _) => payment.outcome == if is_short { :part_repaid } else { :repaid }
    :preferred(_, _) => payment.outcome == if is_short { :part_preference } else { :preference }
    :participating(_, _) | :participating_to_cap(_, _) => {
      payment.outcome == if is_short { :part_preference } else { :participated }
    }
  }
}

// True if preferred shares get at least their preference and their share value, and either give up
// the preference or stay within their cap. Rounding may move a share value by less than a cent.
pub spec fn is_fair_to_preferred(security: Security, payment: Payment, price: Price) -> Bool {
  cent = price.cent()
  paid = payment.amount.units
  is_converted = payment.outcome is :converted
  is_within_cap = security is not :participating_to_cap(_, terms) or paid <= terms.cap.units
  match security {
    :shares(_) | :options(_, _) | :bond(_, _) => true
    :preferred(count, _) | :participating(count, _) | :participating_to_cap(count, _) => {
      share_value = count * price.micros.value()
      paid >= security.owed().units
        and worth(security, price) >= share_value
        and paid * cent > share_value - cent
        and if is_converted { paid * cent < share_value + cent } else { is_within_cap }
    }
  }
}

pub spec fn cents_paid(payments: [Payment]) -> [Int] {
  payments.map(payment => payment.amount.units)
}

// True if the spare cents went to the right holders and rows, when the offer covers all that.
pub spec fn is_rounded_in_full(
  securities: [Security],
  holders: [List<Int>],
  payments: [Payment],
  price: Price,
) -> Bool {
  due = securities.map(security => worth(security, price))
  is_rounded_by_holder(cents_paid(payments), due, price.cent(), holders)
}

// The same, when it doesn't.
pub spec fn is_rounded_short(
  securities: [Security],
  holders: [List<Int>],
  payments: [Payment],
  shortfall: Shortfall,
) -> Bool {
  due = securities.map(security => part_due(security, shortfall))
  is_rounded_by_holder(cents_paid(payments), due, shortfall.owed, holders)
}
