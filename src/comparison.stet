// Sets the old function's answer beside the exact one, holder by holder.
import unicode
import ./cap_table { CapTable, Holding }
import ./old_method { Assigned, Estimate }
import ./price { Price }
import ./securities { Amount, Payment, Security }
import ./settlement { Settlement }

// One row of the cap table, paid both ways.
pub data Line { security: Security, due: Payment, assigned: Assigned }

// All of one holder's rows.
pub data Account { holder: Text, lines: List<Line> }

pub data Comparison { offer: Amount, exact_price: Price, old_price: F64, accounts: List<Account> }

// The sums below are in cents. An excess is what the old function assigned less what's due, so it's
// negative for a holder who was given too little.

pub fn Line.excess(self) -> i128 { @assigned.cents - @due.amount.units }

pub fn Account.due(self) -> i128 { @lines.sum(line => i128(line.due.amount.units)) }
pub fn Account.assigned(self) -> i128 { @lines.sum(line => line.assigned.cents) }
pub fn Account.excess(self) -> i128 { @assigned() - @due() }

pub fn Comparison.due(self) -> i128 { @accounts.sum(account => account.due()) }
pub fn Comparison.assigned(self) -> i128 { @accounts.sum(account => account.assigned()) }

pub fn Comparison.too_much(self) -> i128 { @accounts.sum(account => max(account.excess(), 0)) }
pub fn Comparison.too_little(self) -> i128 { @accounts.sum(account => max(-account.excess(), 0)) }

pub fn Comparison.most_overpaid(self) -> Account? {
  @accounts.filter(account => account.excess() > 0).min_by(account => -account.excess())
}

pub fn Comparison.most_underpaid(self) -> Account? {
  @accounts.filter(account => account.excess() < 0).min_by(account => account.excess())
}

// Holders come in the order of their first rows.
fn group_by_holder(holdings: [Holding], due: [Payment], assigned: [Assigned]) -> List<Account> {
  require due.size == holdings.size and assigned.size == holdings.size

  var accounts = Map<Text, Account>()
  for i, holding in holdings {
    edit account = accounts.get_or_insert(unicode.name_key(holding.holder), Account {
      holder: holding.holder,
      lines: [],
    })

    account.lines.push(Line { security: holding.security, due: due[i], assigned: assigned[i] })
  }

  accounts.values()
}

pub fn compare(table: CapTable, offer: Amount) -> Comparison {
  securities = table.holdings.map(holding => holding.security)
  exact = settlement.settle(securities, offer)
  estimate = old_method.estimate(securities, offer)
  accounts = group_by_holder(table.holdings, exact.payments, estimate.payments)
  Comparison { offer, exact_price: exact.price, old_price: estimate.price, accounts }
}
