// Why rounding to cents leaves each security paid by its terms.
part of settlement

spec fn is_chosen(outcome: Outcome, security: Security, price: Price) -> Bool {
  micros = price.micros.value()
  scale = price.shares.value()
  match security {
    :shares(_) => outcome is :sold
    :options(_, exercise_price) => {
      if micros > exercise_price.units * scale { outcome is :exercised } else { outcome is :lapsed }
    }
    :bond(count, face_value) => {
      if count * micros > face_value.units * price.cent() {
        outcome is :converted
      } else {
        outcome is :repaid
      }
    }
    :preferred(count, preference) => {
      if count * micros > preference.amount.units * price.cent() {
        outcome is :converted
      } else {
        outcome is :preference
      }
    }
    :participating(_, _) => outcome is :participated
    :participating_to_cap(count, terms) => {
      cap = terms.cap.units * price.cent()
      if count * micros > cap {
        outcome is :converted
      } else if terms.preference.amount.units * price.cent() + count * micros > cap {
        outcome is :capped
      } else {
        outcome is :participated
      }
    }
  }
}

proof fn rounding_keeps_terms(security: Security, payment: Payment, price: Price) {
  require is_chosen(payment.outcome, security, price)
  require is_within_a_cent(payment.amount.units, worth(security, price), price.cent())
  claim is_paid_in_full(security, payment, price)
  claim payment.amount >= security.owed()
  claim is_fair_to_preferred(security, payment, price)
}

proof fn rounding_keeps_ranks(
  security: Security,
  payment: Payment,
  securities: [Security],
  offer: Int,
  shortfall: Shortfall,
) {
  require is_shortfall(shortfall, securities, offer)
  require payment.outcome == outcome_when_short(security, security.rank() < shortfall.rank)
  require is_within_a_cent(payment.amount.units, part_due(security, shortfall), shortfall.owed)
  claim is_paid_short(security, payment, securities, offer)
  claim if security.rank() < shortfall.rank { payment.amount == security.owed() }
  claim if security.rank() > shortfall.rank or security.owed() == 0 { payment.amount == 0 }

  divides_the_ranks(securities, offer, shortfall, security.rank())
}

proof fn nearest_if_they_add_up(
  securities: [Security],
  holders: [List<Int>],
  payments: [Payment],
  price: Price,
) {
  require is_rounded_in_full(securities, holders, payments, price)
  claim if holders.sum(rows => total_at(rows.map(row => securities[row]), price))
      == payments.sum(payment => payment.amount.units) {
    every rows in holders {
      rows.sum(row => payments[row].amount.units)
        == total_at(rows.map(row => securities[row]), price)
    }
  }

  cent = price.cent()
  paid = cents_paid(payments)
  due = securities.map(security => worth(security, price))
  prove every rows in holders {
    total_at(rows.map(row => securities[row]), price)
        == nearest_cent(rows.sum(row => due[row]), cent)
      and rows.sum(row => payments[row].amount.units) == rows.sum(row => paid[row])
  }

  if holders.sum(rows => nearest_cent(rows.sum(row => due[row]), cent)) == paid.sum() {
    holders_get_nearest(holders, paid, due, cent)
  }
}
