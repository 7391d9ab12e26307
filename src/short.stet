// Pays an offer that runs out among the bonds or the ranks.
part proofs/short

import big { Integer }
import ./cents { apportion_by_holder, is_within_a_cent, total_of }
import ./deal_terms { is_paid_short, is_rounded_short }
import ./partition { is_partition }
import ./ranks { Shortfall, divides_the_ranks, is_shortfall, part_due, parts_add_up }
import ./securities { Amount, Money, Outcome, Payment, Security }

// The ranks ahead of the shortfall are paid in full, and its own rank shares what's left.
pub fn pay_short(
  securities: [Security],
  holders: [List<Int>],
  offer: Amount,
  shortfall: Shortfall,
) -> List<Payment> {
  proved require is_partition(holders, securities.size)
  proved require is_shortfall(shortfall, securities, offer.units)
  claim result.size == securities.size
    and result.sum(payment => payment.amount.units) == offer.units
  claim every i, security in securities {
    is_paid_short(security, result[i], securities, offer.units)
  }

  claim every i, security in securities {
    if security.rank() < shortfall.rank { result[i].amount == security.owed() }
  }

  claim every i, security in securities {
    if security.rank() > shortfall.rank or security.owed() == 0 { result[i].amount == 0 }
  }

  claim is_rounded_short(securities, holders, result, shortfall)

  dues = securities.map(security => due_when_short(security, shortfall))
  proof parts_add_up(securities, shortfall)
  prove total_of(dues) == securities.sum(security => part_due(security, shortfall))
  cents = apportion_by_holder(offer.units, dues, Integer.from_i128(shortfall.owed), holders)
  payments = List.filled_by(securities.size, i => Payment {
    outcome: outcome_when_short(securities[i], is_covered: securities[i].rank() < shortfall.rank),
    amount: Money.units(cents[i]),
  })

  proof rounding_keeps_all_ranks(securities, payments, offer.units, shortfall)
  payments
}

fn due_when_short(security: Security, shortfall: Shortfall) -> Integer {
  claim result.value() == part_due(security, shortfall)

  if security.rank() > shortfall.rank { return Integer.from_int(0) }
  part = if security.rank() < shortfall.rank { shortfall.owed } else { shortfall.left }
  Integer.from_i128(part).mul_int(security.owed().units)
}

table outcome_when_short(security: Security, is_covered: Bool) -> Outcome {
  :shares(_)                  | _     => :sold
  :options(_, _)              | _     => :lapsed
  :bond(_, _)                 | true  => :repaid
  :bond(_, _)                 | false => :part_repaid
  :preferred(_, _)            | true  => :preference
  :participating(_, _)        | true  => :participated
  :participating_to_cap(_, _) | true  => :participated
  _                           | false => :part_preference
}
