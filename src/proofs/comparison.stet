// Why an account's total is the one that was rounded for its holder.
part of comparison

proof fn holder_is_paid(
  lines: [Line],
  rows: [Int],
  securities: [Security],
  holders: [List<Int>],
  exact: Settlement,
  shortfall: Shortfall?,
) {
  require holders.has(rows), lines.size == rows.size, exact.payments.size == securities.size
  require every i, row in rows {
    0 <= row < securities.size
      and lines[i].security == securities[row]
      and lines[i].due == exact.payments[row]
  }

  require match shortfall {
    none => is_rounded_in_full(securities, holders, exact.payments, exact.price)
    some(short) => is_rounded_short(securities, holders, exact.payments, short)
  }

  claim is_paid_its_due(lines, exact.price, shortfall)

  paid = cents_paid(exact.payments)
  prove due_in(lines) == rows.sum(row => paid[row])
  if shortfall is some(short) {
    due = securities.map(security => part_due(security, short))
    rounding_errors_add_up(rows, paid, due, short.owed)
    prove lines.sum(line => part_due(line.security, short)) == rows.sum(row => due[row])
  } else {
    due = securities.map(security => worth(security, exact.price))
    rounding_errors_add_up(rows, paid, due, exact.price.cent())
    prove lines.sum(line => worth(line.security, exact.price)) == rows.sum(row => due[row])
  }
}
