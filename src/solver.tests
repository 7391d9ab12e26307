import ./securities { PerShare, Money }

fn is_price(price: Price, units: Int, per_shares: Int = 1) -> Bool {
  price.micros.mul_int(per_shares) == price.shares.mul_int(units).mul_int(1_000_000)
}

expect is_price(exact_price([:shares(600), :shares(400)], 20_000), 20)

test "options count only above their exercise price" {
  securities: List<Security> = [:shares(1000), :options(500, 10)]
  expect is_price(exact_price(securities, 9_000), 9)
  expect is_price(exact_price(securities, 10_000), 10)
  expect is_price(exact_price(securities, 20_000), 50, 3)
}

test "a bond is a debt below its conversion price, and shares above it" {
  securities: List<Security> = [:bond(250, 5_000), :shares(1000)]
  expect is_price(exact_price(securities, 15_000), 10)
  expect is_price(exact_price(securities, 25_000), 20)
  expect is_price(exact_price(securities, 50_000), 40)
}

test "cheap options can push the price back under a higher threshold that's listed first" {
  securities: List<Security> = [:options(100, 15), :shares(1000), :options(3000, 10)]
  expect is_price(exact_price(securities, 20_000), 25, 2)
}

test "shares are worthless until the bonds are covered" {
  securities: List<Security> = [:shares(1000), :bond(250, 5_000)]
  expect is_price(exact_price(securities, each(0, 4_999.99, 5_000)), 0)
  expect is_price(exact_price(securities, 5_000.01), 1, 100_000)
}

fn step_at(amount: Amount, count: ShareCount, drops_out: Bool = false) -> Step {
  Step { threshold: spread_over(amount, count), drops_out }
}

fn climbed(steps: [Step], surplus: Amount) -> Text {
  climb(steps, spread_over(surplus, 1).micros).exact_text()
}

test "shares that drop out keep what they're worth at their threshold, and leave the rest" {
  steps = [step_at(0, 300), step_at(0, 100), step_at(1_000, 100, drops_out: true)]
  expect climbed(steps, 4_000) == "4,000 / 400"
  expect climbed(steps, 4_003) == "3,003 / 300"
}

test "there may be no shares left partway through steps that tie" {
  steps = [step_at(0, 100), step_at(0, 100, drops_out: true), step_at(0, 300)]
  expect climbed(steps, 600) == "600 / 300"
}
