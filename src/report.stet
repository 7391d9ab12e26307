// Lays comparisons out as text.
import decimal
import unicode
import ./comparison { Comparison }
import ./holders { Account }
import ./securities { Preference, Security }

fn money(cents: i128) -> Text { decimal.text(cents, 2).with_commas() }

fn verdict(excess: i128) -> Text {
  if excess > 0 { return "{money(excess)} too much" }
  if excess < 0 { return "{money(-excess)} too little" }
  "none"
}

fn shares(count: Int) -> Text { count.with_noun("share", "shares") }

fn describe_preference(preference: Preference) -> Text {
  "preference of {money(preference.amount.units)} (rank {preference.rank})"
}

fn describe(security: Security) -> Text {
  match security {
    :shares(count) => shares(count)
    :options(count, exercise_price) => {
      price = exercise_price.text().with_commas().without_trailing_zeros()
      "{count.with_noun("option", "options")} at {price}"
    }
    :bond(count, face_value) => "bond of {money(face_value.units)} or {shares(count)}"
    :preferred(count, preference) => "{describe_preference(preference)} or {shares(count)}"
    :participating(count, preference) => "{describe_preference(preference)} and {shares(count)}"
    :participating_to_cap(count, terms) => {
      "{describe_preference(terms.preference)} and {shares(count)}, cap {money(terms.cap.units)}"
    }
  }
}

fn old_price(comparison: Comparison) -> Text { comparison.old_price.to_fixed(6).with_commas() }

fn total_row(name: Str, label: Str, due: i128, assigned: i128) -> List<Text> {
  [name, label, "", money(due), "", money(assigned), verdict(assigned - due)]
}

fn account_rows(account: Account) -> List<List<Text>> {
  var rows = List<List<Text>>()
  for line in account.lines {
    rows.push([
      account.holder,
      describe(line.security),
      line.due.outcome.label,
      money(line.due.amount.units),
      line.assigned.outcome.label,
      money(line.assigned.cents),
      verdict(line.excess()),
    ])
  }

  if rows.size > 1 {
    rows.push(total_row(account.holder, "in all", account.due(), account.assigned()))
  }

  rows
}

// Every payment at one offer.
pub fn details(comparison: Comparison) -> Text {
  var rows: List<List<Text>> = [
    ["Holder", "Holding", "Outcome", "Payment", "Old outcome", "Old payment", "Old error"],
  ]
  for account in comparison.accounts { rows.append(account_rows(account)) }
  rows.push(total_row("Total", "", comparison.due(), comparison.assigned()))

  price = comparison.exact_price
  needs_fraction = comparison.bid is :total(_) and not price.micros.is_zero()
  fraction = if needs_fraction { " ({price.exact_text()})" } else { "" }
  "Offer {money(comparison.offer.units)}: exact price {price.rounded_text()}{fraction}, old price {old_price(comparison)}\n"
    + unicode.format_table(rows, [:left, :left, :left, :right, :left, :right, :right])
}

// A row for each offer.
pub type Summary {
  rows: List<List<Text>> = [
    [
      "Offer", "Exact price", "Old price", "Too much", "Too little", "Most overpaid",
      "Most underpaid",
    ],
  ],
}

pub fn Summary.new() -> Summary { Summary {} }

fn holder_and_error(account: Account?) -> Text {
  some(found) = account else return "nobody"
  "{found.holder} ({money(found.excess().abs())})"
}

pub fn Summary.add(edit self, comparison: Comparison) {
  @rows.push([
    money(comparison.offer.units),
    comparison.exact_price.rounded_text(),
    old_price(comparison),
    money(comparison.too_much()),
    money(comparison.too_little()),
    holder_and_error(comparison.most_overpaid()),
    holder_and_error(comparison.most_underpaid()),
  ])
}

pub fn Summary.text(self) -> Text {
  unicode.format_table(@rows, [:right, :right, :right, :right, :right])
}
