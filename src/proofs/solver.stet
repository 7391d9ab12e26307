// Why climbing the thresholds finds a price that uses up the offer.
part of solver

spec fn is_threshold(threshold: Price, security: Security) -> Bool {
  micros = threshold.micros.value()
  shares = threshold.shares.value()
  match security {
    :shares(count) | :participating(count, _) => shares == count and micros == 0
    :options(count, exercise_price) => shares == count and micros == exercise_price.units * count
    :bond(count, face_value) => shares == count and micros == face_value.units * 10_000
    :preferred(count, preference) => shares == count and micros == preference.amount.units * 10_000
  }
}

// What a security is worth beyond what it's owed, on the same scale as `worth`.
spec fn gain(threshold: Price, price: Price) -> Int {
  max(
    price.micros.value() * threshold.shares.value()
      - threshold.micros.value() * price.shares.value(),
    0,
  )
}

spec fn total_micros(prices: [Price]) -> Int { prices.sum(price => price.micros.value()) }
spec fn total_shares(prices: [Price]) -> Int { prices.sum(price => price.shares.value()) }

spec fn is_rising(prices: [Price]) -> Bool {
  every i in 0..prices.size {
    every j in 0..i { not prices[j].exceeds(prices[i]) }
  }
}

proof fn can_be_sorted(prices: [Price]) {
  claim is_strict_weak_order(prices, (a, b) => b.exceeds(a))
}

proof fn gains_below(thresholds: [Price], price: Price) {
  require every threshold in thresholds { price.exceeds(threshold) }
  claim thresholds.sum(threshold => gain(threshold, price))
    == price.micros.value() * total_shares(thresholds)
      - total_micros(thresholds) * price.shares.value()

  if thresholds.size > 0 { gains_below(thresholds[..thresholds.size - 1], price) }
}

// Between two neighboring thresholds, just the securities up to the lower one gain anything.
proof fn gains_in_interval(thresholds: [Price], admitted: Int, price: Price) {
  require is_rising(thresholds), 1 <= admitted <= thresholds.size
  require price.exceeds(thresholds[admitted - 1])
  require admitted == thresholds.size or not price.exceeds(thresholds[admitted])
  claim thresholds.sum(threshold => gain(threshold, price))
    == price.micros.value() * total_shares(thresholds[..admitted])
      - total_micros(thresholds[..admitted]) * price.shares.value()

  gains_below(thresholds[..admitted], price)
  sum_bounds(thresholds[admitted..], threshold => gain(threshold, price), 0, 0)
}

proof fn worth_is_owed_and_gain(security: Security, threshold: Price, price: Price) {
  require is_threshold(threshold, security)
  claim worth(security, price)
    == security.owed().units * 10_000 * price.shares.value() + gain(threshold, price)
}

proof fn worth_is_owed_and_gains(securities: [Security], thresholds: [Price], price: Price) {
  require thresholds.size == securities.size
  require every i in 0..securities.size { is_threshold(thresholds[i], securities[i]) }
  claim securities.sum(security => worth(security, price))
    == total_owed(securities) * 10_000 * price.shares.value()
      + thresholds.sum(threshold => gain(threshold, price))

  if securities.size > 0 {
    last = securities.size - 1
    worth_is_owed_and_gains(securities[..last], thresholds[..last], price)
    worth_is_owed_and_gain(securities[last], thresholds[last], price)
  }
}

proof fn worth_at_zero(securities: [Security], zero: Price) {
  require zero.micros.value() == 0 and zero.shares.value() == 1
  claim securities.sum(security => worth(security, zero)) == total_owed(securities) * 10_000
}

proof fn worth_rises(security: Security, high: Price, low: Price) {
  require high.exceeds(low)
  claim worth(security, high) * low.shares.value() >= worth(security, low) * high.shares.value()
  claim if security is :shares(_) {
    worth(security, high) * low.shares.value() > worth(security, low) * high.shares.value()
  }

  (high_micros, high_scale) = (high.micros.value(), high.shares.value())
  (low_micros, low_scale) = (low.micros.value(), low.shares.value())
  match security {
    :shares(_) => {}
    :options(_, exercise_price) => {
      high_spread = max(high_micros - exercise_price.units * high_scale, 0)
      low_spread = max(low_micros - exercise_price.units * low_scale, 0)
      prove low_spread * high_scale <= high_spread * low_scale
    }
    :bond(count, _) | :preferred(count, _) | :participating(count, _) => {
      mul_monotonic(low_micros * high_scale, high_micros * low_scale, count)
    }
  }
}

proof fn total_rises(securities: [Security], high: Price, low: Price) {
  require high.exceeds(low)

  spec rise = securities.sum(security => worth(security, high)) * low.shares.value()
    - securities.sum(security => worth(security, low)) * high.shares.value()
  claim rise >= 0
  claim if securities.any(security => security is :shares(_)) { rise > 0 }

  if securities.size > 0 {
    last = securities.size - 1
    total_rises(securities[..last], high, low)
    worth_rises(securities[last], high, low)
  }
}
