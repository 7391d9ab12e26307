// Why climbing the thresholds finds a price that uses up the offer.
part of solver

spec fn is_threshold(threshold: Price, security: Security) -> Bool {
  micros = threshold.micros.value()
  shares = threshold.shares.value()
  match security {
    :shares(count) | :participating(count, _) => shares == count and micros == 0
    :options(count, exercise_price) => shares == count and micros == exercise_price.units * count
    :bond(count, face_value) => shares == count and micros == face_value.units * 10_000
    :preferred(count, preference) => shares == count and micros == preference.amount.units * 10_000
    :participating_to_cap(count, terms) => shares == count and micros == terms.cap.units * 10_000
  }
}

spec fn direction(step: Step) -> Int {
  if step.drops_out { -1 } else { 1 }
}

// What a step adds to a security's worth, on the same scale as `worth`.
spec fn gain(step: Step, price: Price) -> Int {
  excess = price.micros.value() * step.threshold.shares.value()
    - step.threshold.micros.value() * price.shares.value()
  if excess <= 0 { 0 } else if step.drops_out { -excess } else { excess }
}

spec fn net_micros(steps: [Step]) -> Int {
  steps.sum(step => direction(step) * step.threshold.micros.value())
}

spec fn net_shares(steps: [Step]) -> Int {
  steps.sum(step => direction(step) * step.threshold.shares.value())
}

spec fn is_rising(steps: [Step]) -> Bool {
  every i in 0..steps.size {
    every j in 0..i { not steps[j].threshold.exceeds(steps[i].threshold) }
  }
}

proof fn can_be_sorted(steps: [Step]) {
  claim is_strict_weak_order(steps, (a, b) => b.threshold.exceeds(a.threshold))
}

proof fn gains_below(steps: [Step], price: Price) {
  require every step in steps { price.exceeds(step.threshold) }
  claim steps.sum(step => gain(step, price))
    == price.micros.value() * net_shares(steps) - net_micros(steps) * price.shares.value()

  if steps.size > 0 { gains_below(steps[..steps.size - 1], price) }
}

// Between two neighboring thresholds, just the steps up to the lower one gain anything.
proof fn gains_in_interval(steps: [Step], taken: Int, price: Price) {
  require is_rising(steps), 1 <= taken <= steps.size
  require price.exceeds(steps[taken - 1].threshold)
  require taken == steps.size or not price.exceeds(steps[taken].threshold)
  claim steps.sum(step => gain(step, price))
    == price.micros.value() * net_shares(steps[..taken])
      - net_micros(steps[..taken]) * price.shares.value()

  gains_below(steps[..taken], price)
  sum_bounds(steps[taken..], step => gain(step, price), 0, 0)
}

proof fn worth_at_zero(securities: [Security], zero: Price) {
  require zero.micros.value() == 0 and zero.shares.value() == 1
  claim securities.sum(security => worth(security, zero)) == total_owed(securities) * 10_000
}

proof fn worth_rises(security: Security, high: Price, low: Price) {
  require high.exceeds(low)
  claim worth(security, high) * low.shares.value() >= worth(security, low) * high.shares.value()
  claim if security is :shares(_) {
    worth(security, high) * low.shares.value() > worth(security, low) * high.shares.value()
  }

  (high_micros, high_scale) = (high.micros.value(), high.shares.value())
  (low_micros, low_scale) = (low.micros.value(), low.shares.value())
  match security {
    :shares(_) => {}
    :options(_, exercise_price) => {
      high_spread = max(high_micros - exercise_price.units * high_scale, 0)
      low_spread = max(low_micros - exercise_price.units * low_scale, 0)
      prove low_spread * high_scale <= high_spread * low_scale
    }
    :bond(count, _)
        | :preferred(count, _)
        | :participating(count, _)
        | :participating_to_cap(count, _) => {
      mul_monotonic(low_micros * high_scale, high_micros * low_scale, count)
    }
  }
}

proof fn total_rises(securities: [Security], high: Price, low: Price) {
  require high.exceeds(low)

  spec rise = securities.sum(security => worth(security, high)) * low.shares.value()
    - securities.sum(security => worth(security, low)) * high.shares.value()
  claim rise >= 0
  claim if securities.any(security => security is :shares(_)) { rise > 0 }

  if securities.size > 0 {
    last = securities.size - 1
    total_rises(securities[..last], high, low)
    worth_rises(securities[last], high, low)
  }
}
