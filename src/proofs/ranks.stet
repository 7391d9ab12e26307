// Why the first rank that's short divides the ranks that are paid from those that aren't.
part of ranks

proof fn more_ranks_are_owed_more(securities: [Security], low: Int, high: Int) {
  require low <= high
  claim owed_through(securities, low) <= owed_through(securities, high)

  if securities.size > 0 {
    more_ranks_are_owed_more(securities[..securities.size - 1], low, high)
  }
}

proof fn all_ranks_are_owed_the_total(securities: [Security], last: Int) {
  require every security in securities { security.rank() <= last }
  claim owed_through(securities, -1) == 0
  claim owed_through(securities, last) == total_owed(securities)
}

// The parts come to the whole offer.
pub proof fn parts_add_up(securities: [Security], shortfall: Shortfall) {
  spec earlier = owed_through(securities, shortfall.rank - 1)
  claim securities.sum(security => part_due(security, shortfall))
    == earlier * shortfall.owed
      + (owed_through(securities, shortfall.rank) - earlier) * shortfall.left

  if securities.size > 0 { parts_add_up(securities[..securities.size - 1], shortfall) }
}

// Earlier ranks are covered, and nothing is left for later ones.
pub proof fn divides_the_ranks(
  securities: [Security],
  offer: Int,
  shortfall: Shortfall,
  rank: Int,
) {
  require is_shortfall(shortfall, securities, offer)
  claim if rank < shortfall.rank { owed_through(securities, rank) <= offer }
  claim if rank > shortfall.rank {
    offer < owed_through(securities, rank - 1) <= owed_through(securities, rank)
  }

  if rank < shortfall.rank {
    more_ranks_are_owed_more(securities, rank, shortfall.rank - 1)
  }

  if rank > shortfall.rank {
    more_ranks_are_owed_more(securities, shortfall.rank, rank - 1)
    more_ranks_are_owed_more(securities, rank - 1, rank)
  }
}
