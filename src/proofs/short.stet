// Why rounding to cents leaves each rank paid in its turn.
part of short

proof fn rounding_keeps_ranks(
  security: Security,
  payment: Payment,
  securities: [Security],
  offer: Int,
  shortfall: Shortfall,
) {
  require is_shortfall(shortfall, securities, offer)
  require payment.outcome == outcome_when_short(security, security.rank() < shortfall.rank)
  require is_within_a_cent(payment.amount.units, part_due(security, shortfall), shortfall.owed)
  claim is_paid_short(security, payment, securities, offer)
  claim if security.rank() < shortfall.rank { payment.amount == security.owed() }
  claim if security.rank() > shortfall.rank or security.owed() == 0 { payment.amount == 0 }

  divides_the_ranks(securities, offer, shortfall, security.rank())
}

proof fn rounding_keeps_all_ranks(
  securities: [Security],
  payments: [Payment],
  offer: Int,
  shortfall: Shortfall,
) {
  require is_shortfall(shortfall, securities, offer), payments.size == securities.size
  require every i, security in securities {
    payments[i].outcome == outcome_when_short(security, security.rank() < shortfall.rank)
      and is_within_a_cent(payments[i].amount.units, part_due(security, shortfall), shortfall.owed)
  }

  claim every i, security in securities {
    is_paid_short(security, payments[i], securities, offer)
      and (security.rank() >= shortfall.rank or payments[i].amount == security.owed())
      and ((security.rank() <= shortfall.rank and security.owed() != 0) or payments[i].amount == 0)
  } by {
    rounding_keeps_ranks(security, payments[i], securities, offer, shortfall)
  }
}
