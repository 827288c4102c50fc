// What stays true of an order as it's filled from the top. It's all proof, and none of it runs.
// `places` has each placed item's position, and the feed's size for the rest.

import ./rules {
  agree_above, beats, has_waited_longer, is_best, is_best_top, is_reordering, is_ruled_out,
  keeps_order, spaces, takes_turns,
}

// `after` gives the next position, which is `filled`, to the item with this rank.
pub spec fn is_next(after: [Int], before: [Int], rank: Int, filled: Int) -> Bool {
  0 <= rank < before.size
    and 0 <= filled < before.size == before[rank]
    and after == before.with_item_at(rank, filled)
    and every place in before { place < filled or place == before.size }
}

pub proof fn starts_best(places: [Int], sellers: [Int], distance: Int, goal: Int) {
  require places.size == sellers.size, every place in places { place == places.size }

  claim is_best_top(places, sellers, distance, goal)
}

pub proof fn stays_best(
  before: [Int],
  after: [Int],
  sellers: [Int],
  distance: Int,
  goal: Int,
  best: Int,
  filled: Int,
) {
  require is_best_top(before, sellers, distance, goal), is_next(after, before, best, filled)
  require every better in 0..best {
    is_ruled_out(before, sellers, distance, goal, better, filled)
  }

  claim is_best_top(after, sellers, distance, goal)

  unfold is_best_top(before, sellers, distance, goal)
  prove every rank in 0..after.size {
    every better in 0..rank {
      is_ruled_out(after, sellers, distance, goal, better, after[rank])
    }
  } by {
    if after[rank] < after.size {
      stays_ruled_out(before, after, sellers, distance, goal, better, after[rank])
    }
  }
}

proof fn stays_ruled_out(
  before: [Int],
  after: [Int],
  sellers: [Int],
  distance: Int,
  goal: Int,
  rank: Int,
  position: Int,
) {
  require is_ruled_out(before, sellers, distance, goal, rank, position),
    agree_above(before, after, position)

  claim is_ruled_out(after, sellers, distance, goal, rank, position)
}

pub proof fn whole_top_is_best(positions: [Int], sellers: [Int], distance: Int) {
  require is_best_top(positions, sellers, distance, sellers.size)

  claim is_best(positions, sellers, distance)

  unfold is_best_top(positions, sellers, distance, sellers.size)
  prove every other: List<u32> {
    if is_reordering(other) and keeps_order(other, sellers) and spaces(other, sellers, distance) {
      not beats(other, positions)
    }
  }
}

// The item is placed already, or its seller has an earlier one that isn't, or that's too close.
pub proof fn blocked_is_ruled_out(
  places: [Int],
  sellers: [Int],
  distance: Int,
  goal: Int,
  rank: Int,
  position: Int,
) {
  require 0 <= rank < places.size == sellers.size, distance >= 1
  require places[rank] < position or any above in 0..rank {
    sellers[above] == sellers[rank] and places[above] > position - distance
  }

  claim is_ruled_out(places, sellers, distance, goal, rank, position)
}

pub proof fn turns_go_on(
  before: [Int],
  after: [Int],
  sellers: [Int],
  start: Int,
  next: Int,
  filled: Int,
) {
  require takes_turns(before, sellers, start), is_next(after, before, next, filled)
  require every rank in 0..after.size {
    if after[rank] > filled { has_waited_longer(after, sellers, next, rank) }
  }

  claim takes_turns(after, sellers, start)

  prove every rank in 0..after.size {
    every other in 0..after.size {
      if start <= after[rank] < after[other] { has_waited_longer(after, sellers, rank, other) }
    }
  } by {
    if rank != next { prove has_waited_longer(before, sellers, rank, other) }
  }
}
