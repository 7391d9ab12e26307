// Why rounding to cents leaves each security paid by its terms.
part of settlement

spec fn is_chosen(outcome: Outcome, security: Security, price: Price) -> Bool {
  micros = price.micros.value()
  scale = price.shares.value()
  match security {
    :shares(_) => outcome is :sold
    :options(_, exercise_price) => {
      if micros > exercise_price.units * scale { outcome is :exercised } else { outcome is :lapsed }
    }
    :bond(count, face_value) => {
      if count * micros > face_value.units * 10_000 * scale {
        outcome is :converted
      } else {
        outcome is :repaid
      }
    }
    :preferred(count, preference) => {
      if count * micros > preference.amount.units * 10_000 * scale {
        outcome is :converted
      } else {
        outcome is :preference
      }
    }
    :participating(_, _) => outcome is :participated
    :participating_to_cap(count, terms) => {
      cap = terms.cap.units * 10_000 * scale
      if count * micros > cap {
        outcome is :converted
      } else if terms.preference.amount.units * 10_000 * scale + count * micros > cap {
        outcome is :capped
      } else {
        outcome is :participated
      }
    }
  }
}

proof fn rounding_keeps_terms(security: Security, payment: Payment, price: Price) {
  require is_chosen(payment.outcome, security, price)
  require is_within_a_cent(
    payment.amount.units,
    worth(security, price),
    10_000 * price.shares.value(),
  )
  claim is_paid_in_full(security, payment, price)
  claim payment.amount >= security.owed()
}
