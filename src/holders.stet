// Gathers each holder's rows, with what's due on them and what the old function assigned.
part proofs/holders

import unicode
import ./cap_table { Holding }
import ./old_method { Assigned }
import ./partition { is_partition, subtotals_add_up }
import ./securities { Payment, Security }

// One row of the cap table, paid both ways.
pub data Line { security: Security, due: Payment, assigned: Assigned }

// All of one holder's rows.
pub data Account { holder: Text, lines: List<Line> }

// The sums below are in cents. An excess is what the old function assigned less what's due, so it's
// negative for a holder who was given too little.

pub spec fn due_in(lines: [Line]) -> Int { lines.sum(line => line.due.amount.units) }
pub spec fn assigned_in(lines: [Line]) -> Int { lines.sum(line => line.assigned.cents) }
pub spec fn excess_in(lines: [Line]) -> Int { assigned_in(lines) - due_in(lines) }

pub fn Line.excess(self) -> i128 {
  claim result == excess_in([self])

  @assigned.cents - @due.amount.units
}

pub fn Account.due(self) -> i128 {
  claim result == due_in(@lines)

  @lines.sum(line => i128(line.due.amount.units))
}

pub fn Account.assigned(self) -> i128 {
  claim result == assigned_in(@lines)

  @lines.sum(line => line.assigned.cents)
}

pub fn Account.excess(self) -> i128 {
  claim result == excess_in(@lines)

  @assigned() - @due()
}

// Of the first `count` rows, the positions of those whose holder has this `unicode.name_key`.
spec fn rows_of(key: Str, holdings: [Holding], count: Int) -> [Int] {
  require count <= holdings.size

  range_list(0, count).filter(row => unicode.name_key(holdings[row].holder) == key)
}

spec fn first_row_of(key: Str, holdings: [Holding]) -> Int {
  holdings.find_where(holding => unicode.name_key(holding.holder) == key) else holdings.size
}

// True if every holder has one account, which has all of their rows, once each, and no others.
// `due` and `assigned` have a payment for each row.
pub spec fn is_by_holder(
  accounts: [Account],
  holdings: [Holding],
  due: [Payment],
  assigned: [Assigned],
) -> Bool {
  keys = accounts.map(account => unicode.name_key(account.holder))
  due.size == holdings.size
    and assigned.size == holdings.size
    and keys.all_distinct(key => key)
    and every holding in holdings { keys.has(unicode.name_key(holding.holder)) }
    and every i, account in accounts {
      account.lines == rows_of(keys[i], holdings, holdings.size).map(row => Line {
        security: holdings[row].security,
        due: due[row],
        assigned: assigned[row],
      })
    }
}

// True if each account is named as in its holder's first row, and they're in the order of those
// rows.
pub spec fn is_as_first_listed(accounts: [Account], holdings: [Holding]) -> Bool {
  first_rows = accounts.map(account => first_row_of(unicode.name_key(account.holder), holdings))
  every i, row in first_rows {
    row < holdings.size
      and accounts[i].holder == holdings[row].holder
      and (i == 0 or first_rows[i - 1] < row)
  }
}

// True if `holders` has the positions of each holder's rows, in the order of their first rows.
spec fn are_rows_by_holder(holders: [List<Int>], holdings: [Holding]) -> Bool {
  is_partition(holders, holdings.size)
    and every rows in holders { rows.size > 0 }
    and every i, rows in holders {
      key = unicode.name_key(holdings[rows[0]].holder)
      rows == rows_of(key, holdings, holdings.size)
        and rows[0] == first_row_of(key, holdings)
        and (i == 0 or holders[i - 1][0] < rows[0])
    }
}

pub fn rows_by_holder(holdings: [Holding]) -> List<List<Int>> {
  claim are_rows_by_holder(result, holdings)

  var by_key = Map<Text, List<Int>>()
  for i, holding in holdings {
    invariant every row in 0..i { by_key.has(unicode.name_key(holdings[row].holder)) }
    invariant every key, rows in by_key { rows == rows_of(key, holdings, i) }
    invariant every key, rows in by_key {
      rows.size > 0 and rows[0] == first_row_of(key, holdings) < i
    }

    invariant every at in 1..by_key.size {
      first_row_of(by_key.keys()[at - 1], holdings) < first_row_of(by_key.keys()[at], holdings)
    }

    by_key.get_or_insert(unicode.name_key(holding.holder), []).push(i)
  }

  proof keys_partition_rows(by_key.keys(), by_key.values(), holdings)
  by_key.values()
}

pub fn accounts_of(
  holders: [List<Int>],
  holdings: [Holding],
  due: [Payment],
  assigned: [Assigned],
) -> List<Account> {
  proved require are_rows_by_holder(holders, holdings)
  require due.size == holdings.size and assigned.size == holdings.size

  claim is_by_holder(result, holdings, due, assigned)
  claim is_as_first_listed(result, holdings)
  claim result.size == holders.size and every at, rows in holders {
    result[at].lines == rows.map(row => Line {
      security: holdings[row].security,
      due: due[row],
      assigned: assigned[row],
    })
  }

  claim result.sum(account => due_in(account.lines)) == due.sum(payment => payment.amount.units)
  claim result.sum(account => assigned_in(account.lines)) == assigned.sum(payment => payment.cents)

  accounts = holders.map(rows => Account {
    holder: holdings[rows[0]].holder,
    lines: rows.map(row => Line {
      security: holdings[row].security,
      due: due[row],
      assigned: assigned[row],
    }),
  })

  proof keys_are_distinct(
    accounts.map(account => unicode.name_key(account.holder)),
    holders,
    holdings,
  )
  spec due_cents = due.map(payment => payment.amount.units)
  spec assigned_cents = assigned.map(payment => payment.cents)
  prove every i, rows in holders {
    due_in(accounts[i].lines) == rows.sum(row => due_cents[row])
      and assigned_in(accounts[i].lines) == rows.sum(row => assigned_cents[row])
  }

  proof subtotals_add_up(holders, due_cents)
  proof subtotals_add_up(holders, assigned_cents)
  accounts
}
