// Sets the old function's answer beside the exact one, holder by holder. Sums are in cents.
part proofs/comparison

import ./cap_table { CapTable }
import ./cents { is_within_a_cent, rounding_errors_add_up }
import ./deal_terms { cents_paid, is_rounded_in_full, is_rounded_short, worth }
import ./holders {
  Account, Line, accounts_of, assigned_in, due_in, excess_in, is_as_first_listed, is_by_holder,
  rows_by_holder,
}
import ./offers { Bid, Offer, cents_bid }
import ./old_method { ThreePasses }
import ./price { Price }
import ./ranks { Shortfall, part_due, shortfall_of }
import ./securities { Amount, Security }
import ./settlement { Settlement }

pub type Comparison {
  pub readonly bid: Bid,
  pub readonly offer: Amount,
  pub readonly exact_price: Price,
  pub readonly old_price: F64,
  pub readonly accounts: List<Account>,
}
  // The holders' totals add up to the offer.
  claim @accounts.sum(account => due_in(account.lines)) == @offer.units

// True if `named` is the first of the accounts that are furthest off in one direction, or none if
// no account is off that way. `sign` is 1 for too much, and -1 for too little.
spec fn is_furthest_off(named: Account?, accounts: [Account], sign: Int) -> Bool {
  match named {
    none => every account in accounts { sign * excess_in(account.lines) <= 0 }
    some(furthest) => {
      error = sign * excess_in(furthest.lines)
      error > 0
        and every account in accounts { sign * excess_in(account.lines) <= error }
        and furthest == accounts.first_where(account => sign * excess_in(account.lines) == error)
    }
  }
}

// True if these lines are paid, in all, within a cent of what they're worth at `price`, or of their
// part of an offer that runs out.
spec fn is_paid_its_due(lines: [Line], price: Price, shortfall: Shortfall?) -> Bool {
  match shortfall {
    none => {
      exact = lines.sum(line => worth(line.security, price))
      is_within_a_cent(due_in(lines), exact, price.cent())
    }
    some(short) => {
      is_within_a_cent(due_in(lines), lines.sum(line => part_due(line.security, short)), short.owed)
    }
  }
}

pub fn Comparison.due(self) -> i128 {
  claim result == @accounts.sum(account => due_in(account.lines))
  claim result == @offer.units

  @accounts.sum(account => account.due())
}

pub fn Comparison.assigned(self) -> i128 {
  claim result == @accounts.sum(account => assigned_in(account.lines))

  @accounts.sum(account => account.assigned())
}

pub fn Comparison.too_much(self) -> i128 {
  claim result == @accounts.sum(account => max(excess_in(account.lines), 0))

  @accounts.sum(account => max(account.excess(), 0))
}

pub fn Comparison.too_little(self) -> i128 {
  claim result == @accounts.sum(account => max(-excess_in(account.lines), 0))

  @accounts.sum(account => max(-account.excess(), 0))
}

// One holder's gain is another's loss, except for money that the old function made up or left over.
pub proof fn errors_balance(comparison: Comparison) {
  claim comparison.too_much() - comparison.too_little()
    == comparison.assigned() - comparison.offer.units
}

pub fn Comparison.most_overpaid(self) -> Account? {
  claim is_furthest_off(result, @accounts, 1)

  @accounts.filter(account => account.excess() > 0).min_by(account => -account.excess())
}

pub fn Comparison.most_underpaid(self) -> Account? {
  claim is_furthest_off(result, @accounts, -1)

  @accounts.filter(account => account.excess() < 0).min_by(account => account.excess())
}

pub fn compare(table: CapTable, offer: Offer) -> Comparison {
  proved require offer.amount.units == cents_bid(table.securities(), offer.bid)

  claim succeeds == (old_method.estimate returned _)
  claim if succeeds {
    result.bid == offer.bid and is_as_first_listed(result.accounts, table.holdings)
  }

  claim if succeeds {
    result.offer.units == cents_bid(table.securities(), offer.bid)
  }

  // A price that was given is never worked back from its offer.
  claim if succeeds and offer.bid is :per_share(given) {
    result.exact_price.micros.value() == given.units and result.exact_price.shares.value() == 1
  }

  // No holder gains or loses a cent by rounding, however many rows they have.
  claim if succeeds {
    every account in result.accounts {
      is_paid_its_due(
        account.lines,
        result.exact_price,
        shortfall_of(table.securities(), result.offer),
      )
    }
  }

  // The old function is asked about the same deal.
  claim before ThreePasses.allocate(asked_securities, asked_offer) {
    asked_securities == table.securities()
      and asked_offer.units == cents_bid(table.securities(), offer.bid)
  }

  // What's due is what's settled for this table and bid, whatever the old function returns.
  claim if succeeds {
    rows = rows_by_holder(table.holdings)
    exact = match offer.bid {
      :total(given) => settlement.settle(table.securities(), rows, given)
      :per_share(given) =>
        settlement.settle_at(table.securities(), rows, result.offer, Price.given(given))
    }

    result.exact_price == exact.price and every old_method.estimate(_, _) returned estimate {
      identical(result.old_price, estimate.price)
        and is_by_holder(result.accounts, table.holdings, exact.payments, estimate.payments)
        and result.accounts.sum(account => assigned_in(account.lines))
          == estimate.payments.sum(payment => payment.cents)
    }
  }

  securities = table.securities()
  holders = rows_by_holder(table.holdings)
  exact = match offer.bid {
    :total(_) => settlement.settle(securities, holders, offer.amount)
    :per_share(price) => settlement.settle_at(securities, holders, offer.amount, Price.given(price))
  }

  estimate = old_method.estimate(securities, offer.amount)
  accounts = accounts_of(holders, table.holdings, exact.payments, estimate.payments)
  prove every at, account in accounts {
    is_paid_its_due(account.lines, exact.price, shortfall_of(securities, offer.amount))
  } by {
    holder_is_paid(
      account.lines,
      holders[at],
      securities,
      holders,
      exact,
      shortfall_of(securities, offer.amount),
    )
  }

  Comparison {
    bid: offer.bid,
    offer: offer.amount,
    exact_price: exact.price,
    old_price: estimate.price,
    accounts,
  }
}
