import ./offers { offer_of }
import ./old_method { Assigned, Estimate, ThreePasses }
import ./securities { Money }

fn table_of(rows: [Str]) -> CapTable {
  CapTable.read("holder,kind,shares,exercise_price,face_value\n" + rows.join("\n"))
}

pub fn compare_bid(table: CapTable, bid: Bid) -> Comparison {
  compare(table, offer_of(table.securities(), bid))
}

fn excesses(comparison: Comparison) -> Text {
  comparison.accounts.map(account => "{account.holder} {account.excess()}").join(", ")
}

test "the old function moves money from one holder to another" {
  comparison = compare_bid(table_of(["Ann,shares,1000,,", "Bo,options,3000,10,"]), :total(20_000))
  expect excesses(comparison) == "Ann -450000, Bo 450000"
  expect comparison.too_much() == 450_000 and comparison.too_little() == 450_000
  expect comparison.most_overpaid()?.holder == "Bo"
  expect comparison.most_underpaid()?.holder == "Ann"
}

test "a holder's rows are netted, however the name is capitalized" {
  rows = ["Ann,shares,600,,", "Bo,options,2000,10,", "Cy,shares,400,,", "ANN,options,1000,10,"]
  comparison = compare_bid(table_of(rows), :total(20_000))
  expect excesses(comparison) == "Ann -120000, Bo 300000, Cy -180000"
  expect comparison.accounts[0].lines.map(line => line.excess()) == [-270_000, 150_000]
  expect comparison.too_much() == 300_000 and comparison.too_little() == 300_000
  expect comparison.most_underpaid()?.holder == "Cy"
}

test "nobody is named where the two agree" {
  comparison = compare_bid(table_of(["Ann,shares,1000,,", "Bo,options,3000,10,"]), :total(9_000))
  expect comparison.most_overpaid() is none and comparison.most_underpaid() is none
}

test "money that isn't there is too much for one holder, and too little for none" {
  comparison = compare_bid(table_of(["Ann,shares,1000,,", "Fund,bond,250,,5000"]), :total(3_000))
  expect excesses(comparison) == "Ann 0, Fund 200000"
  expect comparison.due() == 300_000 and comparison.assigned() == 500_000
  expect comparison.too_much() == 200_000 and comparison.too_little() == 0
}

test "what's due is the same whatever the old function says" (cents: Int, price: F64) {
  assigned = Assigned { outcome: :lapsed, cents }
  ThreePasses.allocate.answer_next(Estimate { price, payments: [assigned, assigned] })
  comparison = compare_bid(table_of(["Ann,shares,1000,,", "Bo,options,3000,10,"]), :total(20_000))
  expect comparison.accounts.map(account => account.due()) == [1_250_000, 750_000]
  expect comparison.accounts[0].excess() == i128(cents) - 1_250_000
}

// Compares an offer of 10.00 a row, with an old function that's off by these cents on each row.
fn with_errors(errors: [(Str, Int)]) -> Comparison {
  payments = errors.map(((_, error)) => Assigned { outcome: :sold, cents: 1_000 + error })
  ThreePasses.allocate.answer_next(Estimate { price: 10.0, payments })
  rows = errors.map(((holder, _)) => "{holder},shares,1,,")
  compare_bid(table_of(rows.map(row => row[..])), :total(Money.units(1_000 * errors.size)))
}

fn named(comparison: Comparison) -> Text {
  overpaid = comparison.most_overpaid()?.holder else "nobody"
  underpaid = comparison.most_underpaid()?.holder else "nobody"
  "{overpaid} over, {underpaid} under"
}

test "the holders with the largest errors are named, wherever they're listed" {
  errors = [("Ann", 1), ("Bo", -1), ("Cy", 3), ("Di", -3), ("Ed", 2), ("Flo", -2)]
  expect named(with_errors(errors)) == "Cy over, Di under"
}

test "of holders who tie, the one who's listed first is named" {
  errors = [("Ann", 1), ("Bo", -1), ("Zed", 3), ("Yan", -3), ("Cy", 3), ("Di", -3)]
  expect named(with_errors(errors)) == "Zed over, Yan under"
}

test "a tie goes by each holder's first row, and by the error over all their rows" {
  expect named(with_errors([("Ann", 1), ("Bo", 3), ("Ann", 2)])) == "Ann over, nobody under"
  expect named(with_errors([("Ann", -1), ("Bo", -3), ("Ann", -2)])) == "nobody over, Ann under"
}

test "a holder whose errors cancel out isn't named" {
  expect named(with_errors([("Ann", 9), ("Bo", 1), ("Ann", -9)])) == "Bo over, nobody under"
}

// The claims say who's the same holder by `unicode.name_key`, as the code does, so this pins it.
test "case and the way an accent is typed don't make another holder, but an accent does" {
  errors = [("Zo\u{eb}", 1), ("Zoe", 2), ("ZO\u{cb}", 4), ("zoe\u{308}", 8), ("Zo e", 16)]
  expect excesses(with_errors(errors)) == "Zo\u{eb} 13, Zoe 2, Zo e 16"
}

test "a sharp s matches ss, and an invisible mark makes another holder" {
  errors = [("Wei\u{df}", 1), ("Weiss", 2), ("Weiss\u{200e}", 4)]
  expect excesses(with_errors(errors)) == "Wei\u{df} 3, Weiss\u{200e} 4"
}

test "two holders with the same rows are paid the same, and the old function's error is shown" {
  rows = List.filled(100, "Ann,shares,1,,"[..]) + List.filled(100, "Bo,shares,1,,"[..])
  expect compare_bid(table_of(rows), :total(1)).accounts.map(account => account.due()) == [50, 50]

  // Each is due 1,000.60, and the old function gives each 1,001.00.
  expect excesses(compare_bid(table_of(rows), :total(2_001.20))) == "Ann 40, Bo 40"
}

test "the old function is given the offer that a price makes, and the price isn't worked back" {
  comparison = compare_bid(table_of(["Ann,shares,5,,"]), :per_share(1.001))
  expect comparison.offer == 5.01 and comparison.exact_price.rounded_text() == "1.001000"
  expect ThreePasses.allocate.calls.map(call => call.args.offer) == [5.01]
}

test "at a given price, a holder's total is rounded first, and then shared among their rows" {
  rows = ["Ann,shares,4,,", "Bo,shares,1,,", "ann,shares,4,,", "Ann,shares,7,,"]
  accounts = compare_bid(table_of(rows), :per_share(0.001)).accounts
  expect accounts.map(account => account.lines.map(line => line.due.amount.units))
    == [[1, 0, 1], [0]]
}
