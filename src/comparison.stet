// Sets the old function's answer beside the exact one, holder by holder.
import unicode
import ./cap_table { CapTable, Holding }
import ./old_method { Assigned, Estimate }
import ./price { Price }
import ./securities { Amount, Payment, Security }
import ./settlement { Settlement }

// One row of the cap table, paid both ways.
pub data Line { security: Security, due: Payment, assigned: Assigned }

// All of one holder's rows.
pub data Account { holder: Text, lines: List<Line> }

pub data Comparison { offer: Amount, exact_price: Price, old_price: F64, accounts: List<Account> }

// The sums below are in cents. An excess is what the old function assigned less what's due, so it's
// negative for a holder who was given too little.

spec fn due_in(lines: [Line]) -> Int { lines.sum(line => line.due.amount.units) }
spec fn assigned_in(lines: [Line]) -> Int { lines.sum(line => line.assigned.cents) }
spec fn excess_in(lines: [Line]) -> Int { assigned_in(lines) - due_in(lines) }

// True if `named` is the first of the accounts that are furthest off in one direction, or none if
// no account is off that way. `sign` is 1 for too much, and -1 for too little.
spec fn is_furthest_off(named: Account?, accounts: [Account], sign: Int) -> Bool {
  match named {
    none => every account in accounts { sign * excess_in(account.lines) <= 0 }
    some(furthest) => {
      error = sign * excess_in(furthest.lines)
      error > 0
        and every account in accounts { sign * excess_in(account.lines) <= error }
        and furthest == accounts.first_where(account => sign * excess_in(account.lines) == error)
    }
  }
}

pub fn Line.excess(self) -> i128 {
  claim result == excess_in([self])

  @assigned.cents - @due.amount.units
}

pub fn Account.due(self) -> i128 {
  claim result == due_in(@lines)

  @lines.sum(line => i128(line.due.amount.units))
}

pub fn Account.assigned(self) -> i128 {
  claim result == assigned_in(@lines)

  @lines.sum(line => line.assigned.cents)
}

pub fn Account.excess(self) -> i128 {
  claim result == excess_in(@lines)

  @assigned() - @due()
}

pub fn Comparison.due(self) -> i128 {
  claim result == @accounts.sum(account => due_in(account.lines))

  @accounts.sum(account => account.due())
}

pub fn Comparison.assigned(self) -> i128 {
  claim result == @accounts.sum(account => assigned_in(account.lines))

  @accounts.sum(account => account.assigned())
}

pub fn Comparison.too_much(self) -> i128 {
  claim result == @accounts.sum(account => max(excess_in(account.lines), 0))

  @accounts.sum(account => max(account.excess(), 0))
}

pub fn Comparison.too_little(self) -> i128 {
  claim result == @accounts.sum(account => max(-excess_in(account.lines), 0))

  @accounts.sum(account => max(-account.excess(), 0))
}

pub fn Comparison.most_overpaid(self) -> Account? {
  claim is_furthest_off(result, @accounts, 1)

  @accounts.filter(account => account.excess() > 0).min_by(account => -account.excess())
}

pub fn Comparison.most_underpaid(self) -> Account? {
  claim is_furthest_off(result, @accounts, -1)

  @accounts.filter(account => account.excess() < 0).min_by(account => account.excess())
}

// Holders come in the order of their first rows.
fn group_by_holder(holdings: [Holding], due: [Payment], assigned: [Assigned]) -> List<Account> {
  require due.size == holdings.size and assigned.size == holdings.size

  var accounts = Map<Text, Account>()
  for i, holding in holdings {
    edit account = accounts.get_or_insert(unicode.name_key(holding.holder), Account {
      holder: holding.holder,
      lines: [],
    })

    account.lines.push(Line { security: holding.security, due: due[i], assigned: assigned[i] })
  }

  accounts.values()
}

pub fn compare(table: CapTable, offer: Amount) -> Comparison {
  securities = table.holdings.map(holding => holding.security)
  exact = settlement.settle(securities, offer)
  estimate = old_method.estimate(securities, offer)
  accounts = group_by_holder(table.holdings, exact.payments, estimate.payments)
  Comparison { offer, exact_price: exact.price, old_price: estimate.price, accounts }
}
