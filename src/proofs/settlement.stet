// Why each holder gets their nearest cent, whenever those add up to the offer.
part of settlement

proof fn nearest_if_they_add_up(
  securities: [Security],
  holders: [List<Int>],
  payments: [Payment],
  price: Price,
) {
  require is_rounded_in_full(securities, holders, payments, price)
  claim if holders.sum(rows => total_at(rows.map(row => securities[row]), price))
      == payments.sum(payment => payment.amount.units) {
    every rows in holders {
      rows.sum(row => payments[row].amount.units)
        == total_at(rows.map(row => securities[row]), price)
    }
  }

  cent = price.cent()
  paid = cents_paid(payments)
  due = securities.map(security => worth(security, price))
  prove every rows in holders {
    total_at(rows.map(row => securities[row]), price)
        == nearest_cent(rows.sum(row => due[row]), cent)
      and rows.sum(row => payments[row].amount.units) == rows.sum(row => paid[row])
  }

  if holders.sum(rows => nearest_cent(rows.sum(row => due[row]), cent)) == paid.sum() {
    holders_get_nearest(holders, paid, due, cent)
  }
}
