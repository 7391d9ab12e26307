import ./old_method { ThreePasses }

fn table_of(rows: [Str]) -> CapTable {
  CapTable.read("holder,kind,shares,exercise_price,face_value\n" + rows.join("\n"))
}

fn excesses(comparison: Comparison) -> Text {
  comparison.accounts.map(account => "{account.holder} {account.excess()}").join(", ")
}

test "the old function moves money from one holder to another" {
  comparison = compare(table_of(["Ann,shares,1000,,", "Bo,options,3000,10,"]), 20_000)
  expect excesses(comparison) == "Ann -450000, Bo 450000"
  expect comparison.too_much() == 450_000 and comparison.too_little() == 450_000
  expect comparison.most_overpaid()?.holder == "Bo"
  expect comparison.most_underpaid()?.holder == "Ann"
}

test "a holder's rows are netted, however the name is capitalized" {
  rows = ["Ann,shares,600,,", "Bo,options,2000,10,", "Cy,shares,400,,", "ANN,options,1000,10,"]
  comparison = compare(table_of(rows), 20_000)
  expect excesses(comparison) == "Ann -120000, Bo 300000, Cy -180000"
  expect comparison.accounts[0].lines.map(line => line.excess()) == [-270_000, 150_000]
  expect comparison.too_much() == 300_000 and comparison.too_little() == 300_000
  expect comparison.most_underpaid()?.holder == "Cy"
}

test "nobody is named where the two agree" {
  comparison = compare(table_of(["Ann,shares,1000,,", "Bo,options,3000,10,"]), 9_000)
  expect comparison.most_overpaid() is none and comparison.most_underpaid() is none
}

test "money that isn't there is too much for one holder, and too little for none" {
  comparison = compare(table_of(["Ann,shares,1000,,", "Fund,bond,250,,5000"]), 3_000)
  expect excesses(comparison) == "Ann 0, Fund 200000"
  expect comparison.due() == 300_000 and comparison.assigned() == 500_000
  expect comparison.too_much() == 200_000 and comparison.too_little() == 0
}

test "what's due is the same whatever the old function says" (cents: Int, price: F64) {
  assigned = Assigned { outcome: :lapsed, cents }
  ThreePasses.allocate.answer_next(Estimate { price, payments: [assigned, assigned] })
  comparison = compare(table_of(["Ann,shares,1000,,", "Bo,options,3000,10,"]), 20_000)
  expect comparison.accounts.map(account => account.due()) == [1_250_000, 750_000]
  expect comparison.accounts[0].excess() == i128(cents) - 1_250_000
}
