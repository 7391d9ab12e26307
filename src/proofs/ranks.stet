// Why the first rank that's short divides the ranks that are paid from those that aren't.
part of ranks

// The parts come to the whole offer.
pub proof fn parts_add_up(securities: [Security], shortfall: Shortfall) {
  spec earlier = owed_through(securities, shortfall.rank - 1)
  claim securities.sum(security => part_due(security, shortfall))
    == earlier * shortfall.owed
      + (owed_through(securities, shortfall.rank) - earlier) * shortfall.left

  if securities.size > 0 { parts_add_up(securities[..securities.size - 1], shortfall) }
}

// Earlier ranks are covered, and nothing is left for later ones.
pub proof fn divides_the_ranks(
  securities: [Security],
  offer: Int,
  shortfall: Shortfall,
  rank: Int,
) {
  require is_shortfall(shortfall, securities, offer)
  claim if rank < shortfall.rank { owed_through(securities, rank) <= offer }
  claim if rank > shortfall.rank {
    offer < owed_through(securities, rank - 1) <= owed_through(securities, rank)
  }
}
