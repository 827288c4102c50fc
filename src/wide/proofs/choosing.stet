// What stays true of an order as it's filled from the top. It's all proof, and none of it runs.
// The positions so far have each placed item's, and the feed's size for the rest. That puts those
// below the whole feed, so the words in src/proofs/rules.stet apply to an unfinished order too.

import ../../proofs/rules { has_waited_longer, is_best, is_best_top, is_ruled_out, takes_turns }

// `after` gives the next position, which is `filled`, to the item with this rank.
pub spec fn is_next(after: [Int], before: [Int], rank: Int, filled: Int) -> Bool {
  0 <= rank < before.size
    and 0 <= filled < before.size == before[rank]
    and after == before.with_item_at(rank, filled)
    and every position in before { position < filled or position == before.size }
}

pub proof fn starts_best(so_far: [Int], sellers: [Int], distance: Int, goal: Int) {
  require so_far.size == sellers.size, every position in so_far { position == so_far.size }

  claim is_best_top(so_far, sellers, distance, goal)
}

pub proof fn stays_best(
  before: [Int],
  after: [Int],
  sellers: [Int],
  distance: Int,
  goal: Int,
  best: Int,
  filled: Int,
) {
  require is_best_top(before, sellers, distance, goal), is_next(after, before, best, filled)
  require every better in 0..best {
    is_ruled_out(before, sellers, distance, goal, better, filled)
  }

  claim is_best_top(after, sellers, distance, goal)
}

pub proof fn whole_top_is_best(positions: [Int], sellers: [Int], distance: Int) {
  require is_best_top(positions, sellers, distance, sellers.size)

  claim is_best(positions, sellers, distance)
}

pub proof fn turns_go_on(
  before: [Int],
  after: [Int],
  sellers: [Int],
  start: Int,
  next: Int,
  filled: Int,
) {
  require takes_turns(before, sellers, start), is_next(after, before, next, filled)
  require every rank in 0..after.size {
    if after[rank] > filled { has_waited_longer(after, sellers, next, rank) }
  }

  claim takes_turns(after, sellers, start)
}
