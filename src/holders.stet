// Gathers each holder's rows, with what's due on them and what the old function assigned.
import unicode
import ./cap_table { Holding }
import ./old_method { Assigned }
import ./securities { Payment, Security }

// One row of the cap table, paid both ways.
pub data Line { security: Security, due: Payment, assigned: Assigned }

// All of one holder's rows.
pub data Account { holder: Text, lines: List<Line> }

// The sums below are in cents. An excess is what the old function assigned less what's due, so it's
// negative for a holder who was given too little.

pub spec fn due_in(lines: [Line]) -> Int { lines.sum(line => line.due.amount.units) }
pub spec fn assigned_in(lines: [Line]) -> Int { lines.sum(line => line.assigned.cents) }
pub spec fn excess_in(lines: [Line]) -> Int { assigned_in(lines) - due_in(lines) }

pub fn Line.excess(self) -> i128 {
  claim result == excess_in([self])

  @assigned.cents - @due.amount.units
}

pub fn Account.due(self) -> i128 {
  claim result == due_in(@lines)

  @lines.sum(line => i128(line.due.amount.units))
}

pub fn Account.assigned(self) -> i128 {
  claim result == assigned_in(@lines)

  @lines.sum(line => line.assigned.cents)
}

pub fn Account.excess(self) -> i128 {
  claim result == excess_in(@lines)

  @assigned() - @due()
}

// Of the first `count` rows, the positions of those whose holder has this `unicode.name_key`.
spec fn rows_of(key: Str, holdings: [Holding], count: Int) -> [Int] {
  require count <= holdings.size

  range_list(0, count).filter(row => unicode.name_key(holdings[row].holder) == key)
}

spec fn first_row_of(key: Str, holdings: [Holding]) -> Int {
  holdings.find_where(holding => unicode.name_key(holding.holder) == key) else holdings.size
}

// True if every holder has one account, which has all of their rows, once each, and no others.
// `due` and `assigned` have a payment for each row.
pub spec fn is_by_holder(
  accounts: [Account],
  holdings: [Holding],
  due: [Payment],
  assigned: [Assigned],
) -> Bool {
  keys = accounts.map(account => unicode.name_key(account.holder))
  due.size == holdings.size
    and assigned.size == holdings.size
    and keys.all_distinct(key => key)
    and every holding in holdings { keys.has(unicode.name_key(holding.holder)) }
    and every i, account in accounts {
      account.lines == rows_of(keys[i], holdings, holdings.size).map(row => Line {
        security: holdings[row].security,
        due: due[row],
        assigned: assigned[row],
      })
    }
}

// True if each account is named as in its holder's first row, and they're in the order of those
// rows.
pub spec fn is_as_first_listed(accounts: [Account], holdings: [Holding]) -> Bool {
  first_rows = accounts.map(account => first_row_of(unicode.name_key(account.holder), holdings))
  every i, row in first_rows {
    row < holdings.size
      and accounts[i].holder == holdings[row].holder
      and (i == 0 or first_rows[i - 1] < row)
  }
}

pub fn group_by_holder(holdings: [Holding], due: [Payment], assigned: [Assigned]) -> List<Account> {
  require due.size == holdings.size and assigned.size == holdings.size

  claim is_by_holder(result, holdings, due, assigned)
  claim is_as_first_listed(result, holdings)
  claim result.sum(account => due_in(account.lines)) == due.sum(payment => payment.amount.units)
  claim result.sum(account => assigned_in(account.lines)) == assigned.sum(payment => payment.cents)

  var accounts = Map<Text, Account>()
  for i, holding in holdings {
    invariant accounts.values().sum(account => due_in(account.lines))
      == due[..i].sum(payment => payment.amount.units)
    invariant accounts.values().sum(account => assigned_in(account.lines))
      == assigned[..i].sum(payment => payment.cents)
    invariant every key, account in accounts { key == unicode.name_key(account.holder) }
    invariant every row in 0..i { accounts.has(unicode.name_key(holdings[row].holder)) }
    invariant every key, account in accounts {
      account.lines == rows_of(key, holdings, i).map(row => Line {
        security: holdings[row].security,
        due: due[row],
        assigned: assigned[row],
      })
    }

    invariant every key, account in accounts {
      first_row_of(key, holdings) < i
        and account.holder == holdings[first_row_of(key, holdings)].holder
    }

    invariant every at in 1..accounts.size {
      first_row_of(accounts.keys()[at - 1], holdings) < first_row_of(accounts.keys()[at], holdings)
    }

    edit account = accounts.get_or_insert(unicode.name_key(holding.holder), Account {
      holder: holding.holder,
      lines: [],
    })

    account.lines.push(Line { security: holding.security, due: due[i], assigned: assigned[i] })
  }

  accounts.values()
}
