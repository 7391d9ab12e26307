// Why rounding to cents leaves each security paid by its terms.
part of in_full

spec fn is_chosen(outcome: Outcome, security: Security, price: Price) -> Bool {
  micros = price.micros.value()
  scale = price.shares.value()
  match security {
    :shares(_) => outcome is :sold
    :options(_, exercise_price) => {
      if micros > exercise_price.units * scale { outcome is :exercised } else { outcome is :lapsed }
    }
    :bond(count, face_value) => {
      if count * micros > face_value.units * price.cent() {
        outcome is :converted
      } else {
        outcome is :repaid
      }
    }
    :preferred(count, preference) => {
      if count * micros > preference.amount.units * price.cent() {
        outcome is :converted
      } else {
        outcome is :preference
      }
    }
    :participating(_, _) => outcome is :participated
    :participating_to_cap(count, terms) => {
      cap = terms.cap.units * price.cent()
      if count * micros > cap {
        outcome is :converted
      } else if terms.preference.amount.units * price.cent() + count * micros > cap {
        outcome is :capped
      } else {
        outcome is :participated
      }
    }
  }
}

// Rounding moves no amount past a whole cent, such as a face value, a preference or a cap.
proof fn rounding_keeps_terms(securities: [Security], payments: [Payment], price: Price) {
  require payments.size == securities.size
  require every i, security in securities {
    is_chosen(payments[i].outcome, security, price)
      and is_within_a_cent(payments[i].amount.units, worth(security, price), price.cent())
  }

  claim every i, security in securities {
    is_paid_in_full(security, payments[i], price)
      and payments[i].amount >= security.owed()
      and is_fair_to_preferred(security, payments[i], price)
  }
}
