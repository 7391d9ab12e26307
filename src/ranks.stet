// Finds where an offer runs out, if it's less than the face values and preferences together.
part proofs/ranks

import big { Integer }
import ./securities { Amount, Security }

// The first rank that's short, what's left of the offer for it, and what it's owed, in cents.
pub data Shortfall { rank: Int, left: i128, owed: i128 }

// All the face values and preferences, in cents.
pub spec fn total_owed(securities: [Security]) -> Int {
  securities.sum(security => security.owed().units)
}

pub fn compute_total_owed(securities: [Security]) -> Integer {
  claim result.value() == total_owed(securities)

  var owed = Integer.from_int(0)
  for security in securities { owed = owed.add_int(security.owed().units) }
  owed
}

// What the bonds and the ranks up to this one are owed together, in cents.
pub spec fn owed_through(securities: [Security], rank: Int) -> Int {
  securities.sum(security => if security.rank() <= rank { security.owed().units } else { 0 })
}

fn compute_owed_through(securities: [Security], rank: Int) -> i128 {
  claim result == owed_through(securities, rank)

  securities.sum(security => if security.rank() <= rank { i128(security.owed().units) } else { 0 })
}

pub spec fn is_shortfall(shortfall: Shortfall, securities: [Security], offer: Int) -> Bool {
  earlier = owed_through(securities, shortfall.rank - 1)
  shortfall.left == offer - earlier
    and shortfall.owed == owed_through(securities, shortfall.rank) - earlier
    and 0 <= shortfall.left < shortfall.owed
}

// What a security is due from an offer that runs out, in cents times `shortfall.owed`.
pub spec fn part_due(security: Security, shortfall: Shortfall) -> Int {
  if security.rank() < shortfall.rank { return security.owed().units * shortfall.owed }
  if security.rank() == shortfall.rank { security.owed().units * shortfall.left } else { 0 }
}

pub fn shortfall_of(securities: [Security], offer: Amount) -> Shortfall? {
  claim (result is none) == (offer.units >= total_owed(securities))
  claim if result is some(shortfall) { is_shortfall(shortfall, securities, offer.units) }

  if compute_total_owed(securities).compare(Integer.from_int(offer.units)) <= 0 { return none }

  // Every row could have a rank of its own, so this bisects, and doesn't try each in turn.
  ranks = securities.map(security => security.rank())
  var low = 0, high = ranks.max() else panic("something is owed")
  while low < high {
    invariant owed_through(securities, low - 1) <= offer.units < owed_through(securities, high)

    middle = low + (high - low) / 2
    if offer.units < compute_owed_through(securities, middle) {
      high = middle
    } else {
      low = middle + 1
    }
  }

  earlier = compute_owed_through(securities, low - 1)
  Shortfall {
    rank: low,
    left: offer.units - earlier,
    owed: compute_owed_through(securities, low) - earlier,
  }
}
