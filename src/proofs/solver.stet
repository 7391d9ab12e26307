// Why climbing the thresholds finds a price that uses up the offer.
part of solver

spec fn is_threshold(threshold: Price, security: Security) -> Bool {
  micros = threshold.micros.value()
  shares = threshold.shares.value()
  match security {
    :shares(count) | :participating(count, _) => shares == count and micros == 0
    :options(count, exercise_price) => shares == count and micros == exercise_price.units * count
    :bond(count, face_value) => shares == count and micros == face_value.units * 10_000
    :preferred(count, preference) => shares == count and micros == preference.amount.units * 10_000
    :participating_to_cap(count, terms) => shares == count and micros == terms.cap.units * 10_000
  }
}

spec fn are_steps(steps: [Step], security: Security) -> Bool {
  last = steps.last() else return false
  is_threshold(last.threshold, security) and not last.drops_out and match security {
    :participating_to_cap(count, terms) => {
      steps.size == 3
        and not steps[0].drops_out
        and is_threshold(steps[0].threshold, :shares(count))
        and steps[1].drops_out
        and steps[1].threshold.shares.value() == count
        and steps[1].threshold.micros.value()
          == (terms.cap.units - terms.preference.amount.units) * 10_000
    }
    else => steps.size == 1
  }
}

// Comparing two prices this small is known to return, which the sort's claims need.
spec fn is_small(price: Price) -> Bool {
  price.micros.magnitude.limbs.size <= 4 and price.shares.magnitude.limbs.size <= 4
}

spec fn fraction_exceeds(micros: Int, shares: Int, threshold: Price) -> Bool {
  micros * threshold.shares.value() > threshold.micros.value() * shares
}

spec fn direction(step: Step) -> Int {
  if step.drops_out { -1 } else { 1 }
}

// What a step adds to a security's worth, on the same scale as `worth`.
spec fn added_worth(step: Step, price: Price) -> Int {
  excess = price.micros.value() * step.threshold.shares.value()
    - step.threshold.micros.value() * price.shares.value()
  if excess <= 0 { 0 } else if step.drops_out { -excess } else { excess }
}

spec fn net_micros(steps: [Step]) -> Int {
  steps.sum(step => direction(step) * step.threshold.micros.value())
}

spec fn net_shares(steps: [Step]) -> Int {
  steps.sum(step => direction(step) * step.threshold.shares.value())
}

spec fn is_rising(steps: [Step]) -> Bool {
  every i in 0..steps.size {
    every j in 0..i { not steps[j].threshold.exceeds(steps[i].threshold) }
  }
}

proof fn can_be_sorted(steps: [Step]) {
  claim is_strict_weak_order(steps, (a, b) => b.threshold.exceeds(a.threshold))
}

proof fn added_below(steps: [Step], price: Price) {
  require every step in steps { price.exceeds(step.threshold) }
  claim steps.sum(step => added_worth(step, price))
    == price.micros.value() * net_shares(steps) - net_micros(steps) * price.shares.value()

  if steps.size > 0 { added_below(steps[..steps.size - 1], price) }
}

// Between two neighboring thresholds, just the steps up to the lower one add anything.
proof fn added_in_interval(steps: [Step], taken: Int, price: Price) {
  require is_rising(steps), 1 <= taken <= steps.size
  require price.exceeds(steps[taken - 1].threshold)
  require taken == steps.size or not price.exceeds(steps[taken].threshold)
  claim steps.sum(step => added_worth(step, price))
    == price.micros.value() * net_shares(steps[..taken])
      - net_micros(steps[..taken]) * price.shares.value()

  added_below(steps[..taken], price)
  sum_bounds(steps[taken..], step => added_worth(step, price), 0, 0)
}

// Some shares take part wherever the climb stops: past the last step they all do, and before that
// the price couldn't be above one threshold and not the next without any.
proof fn stops_at_a_price(steps: [Step], taken: Int, micros: Int, shares: Int) {
  require is_rising(steps), 1 <= taken <= steps.size
  require fraction_exceeds(micros, shares, steps[taken - 1].threshold)
  require if taken == steps.size {
    shares > 0
  } else {
    not fraction_exceeds(micros, shares, steps[taken].threshold)
  }

  claim micros > 0 and shares > 0
}

proof fn all_take_part_in_the_end(securities: [Security]) {
  claim net_shares(securities.flat_map(security => steps_of(security))) >= securities.size

  if securities.size > 0 {
    last = securities.size - 1
    all_take_part_in_the_end(securities[..last])
    prove net_shares(steps_of(securities[last])) >= 1
  }
}

proof fn worth_is_owed_and_added(security: Security, steps: [Step], price: Price) {
  require are_steps(steps, security)
  claim worth(security, price)
    == security.owed().units * price.cent() + steps.sum(step => added_worth(step, price))
}

proof fn total_is_owed_and_added(securities: [Security], price: Price) {
  claim securities.sum(security => worth(security, price))
    == total_owed(securities) * price.cent()
      + securities.flat_map(security => steps_of(security)).sum(step => added_worth(step, price))

  if securities.size > 0 {
    last = securities.size - 1
    total_is_owed_and_added(securities[..last], price)
    worth_is_owed_and_added(securities[last], steps_of(securities[last]), price)
  }
}

proof fn worth_at_zero(securities: [Security], zero: Price) {
  require zero.micros.value() == 0 and zero.shares.value() == 1
  claim securities.sum(security => worth(security, zero)) == total_owed(securities) * 10_000
}

proof fn worth_rises(security: Security, high: Price, low: Price) {
  require high.exceeds(low)
  claim worth(security, high) * low.shares.value() >= worth(security, low) * high.shares.value()
  claim if security is :shares(_) {
    worth(security, high) * low.shares.value() > worth(security, low) * high.shares.value()
  }

  (high_micros, high_scale) = (high.micros.value(), high.shares.value())
  (low_micros, low_scale) = (low.micros.value(), low.shares.value())
  match security {
    :shares(_) => {}
    :options(_, exercise_price) => {
      high_spread = max(high_micros - exercise_price.units * high_scale, 0)
      low_spread = max(low_micros - exercise_price.units * low_scale, 0)
      prove low_spread * high_scale <= high_spread * low_scale
    }
    :bond(count, _) | :preferred(count, _) => {
      owed = security.owed().units * 10_000 * high_scale * low_scale
      prove worth(security, high) * low_scale == max(count * high_micros * low_scale, owed)

      // What's owed is the same at the lower price, and only the share value is less.
      prove worth(security, low) * high_scale == max(count * low_micros * high_scale, owed)
    }
    :participating(count, _) =>
      mul_monotonic(low_micros * high_scale, high_micros * low_scale, count)
    :participating_to_cap(count, terms) => {
      // On one scale for both prices, only the share value differs.
      preference = terms.preference.amount.units * 10_000 * high_scale * low_scale
      cap = terms.cap.units * 10_000 * high_scale * low_scale
      (high_value, low_value) = (count * high_micros * low_scale, count * low_micros * high_scale)
      prove worth(security, high) * low_scale == max(min(preference + high_value, cap), high_value)
      prove worth(security, low) * high_scale == max(min(preference + low_value, cap), low_value)
    }
  }
}

proof fn total_rises(securities: [Security], high: Price, low: Price) {
  require high.exceeds(low)

  spec rise = securities.sum(security => worth(security, high)) * low.shares.value()
    - securities.sum(security => worth(security, low)) * high.shares.value()
  claim rise >= 0
  claim if securities.any(security => security is :shares(_)) { rise > 0 }

  if securities.size > 0 {
    last = securities.size - 1
    total_rises(securities[..last], high, low)
    worth_rises(securities[last], high, low)
  }
}
