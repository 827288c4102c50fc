// The two reasons for which an item may be passed over, and why no other order could then do
// better. It's all proof, and none of it runs. `places` has each placed item's position, and -1 for
// the rest.

import ../crowding { Crowd, Crowding }
import ./counting { counts_down, every_position_is_filled, inverse, next_after }
import ./rules {
  agree_above, beats, is_best, is_reordering, keeps_apart, keeps_order, left_from, opens_with_best,
  spaces,
}

// The item's seller has an earlier one that isn't placed yet, or is too close above this position.
pub spec fn is_blocked(
  places: [Int],
  sellers: [Int],
  distance: Int,
  rank: Int,
  position: Int,
) -> Bool {
  0 <= rank < places.size == sellers.size and any above in 0..rank {
    sellers[above] == sellers[rank] and (places[above] < 0 or places[above] > position - distance)
  }
}

// The end of the last round that the item could be in, and still leave room for its seller's
// others.
pub spec fn deadline(sellers: [Int], distance: Int, rank: Int) -> Int {
  sellers.size - (left_from(sellers, rank) - 1) * distance
}

// The rest of the item's round is needed for items that can't wait for the next.
pub spec fn is_pressed(places: [Int], sellers: [Int], distance: Int, rank: Int) -> Bool {
  0 <= rank < places.size and every other in 0..places.size {
    if 0 <= places[rank] <= places[other] < deadline(sellers, distance, rank) {
      deadline(sellers, distance, other) - distance <= places[other]
    }
  }
}

// If `rank` went above `better`, there was a reason. Any position above `end` that's still to be
// filled will get an item that can't wait.
pub spec fn passes_fairly(
  places: [Int],
  sellers: [Int],
  distance: Int,
  end: Int,
  better: Int,
  rank: Int,
) -> Bool {
  require 0 <= better < rank < places.size

  places[rank] < 0
    or 0 <= places[better] < places[rank]
    or is_blocked(places, sellers, distance, better, places[rank])
    or (left_from(sellers, better) < left_from(sellers, rank)
      and deadline(sellers, distance, rank) <= end
      and is_pressed(places, sellers, distance, rank))
}

pub spec fn is_fair(places: [Int], sellers: [Int], distance: Int, end: Int) -> Bool {
  opaque

  places.size == sellers.size and every rank in 0..places.size {
    every better in 0..rank { passes_fairly(places, sellers, distance, end, better, rank) }
  }
}

// `after` only adds items from `filled` on, and those that it adds above `end` can't wait.
pub spec fn adds_to(
  after: [Int],
  before: [Int],
  sellers: [Int],
  distance: Int,
  filled: Int,
  end: Int,
) -> Bool {
  after.size == before.size and every rank in 0..before.size {
    if before[rank] >= 0 {
      after[rank] == before[rank] < filled
    } else {
      after[rank] < 0
        or (after[rank] >= filled
          and after[rank] >= min(end, deadline(sellers, distance, rank) - distance))
    }
  }
}

pub proof fn stays_fair(
  before: [Int],
  after: [Int],
  sellers: [Int],
  distance: Int,
  filled: Int,
  end: Int,
  new_end: Int,
  better: Int,
  rank: Int,
) {
  require is_fair(before, sellers, distance, end),
    adds_to(after, before, sellers, distance, filled, end)
  require end <= new_end, distance >= 1, 0 <= better < rank < before.size, before[rank] >= 0

  claim passes_fairly(after, sellers, distance, new_end, better, rank)
}

pub proof fn is_before_deadline(positions: [Int], sellers: [Int], distance: Int, rank: Int) {
  require is_reordering(positions),
    keeps_apart(positions, sellers, distance),
    0 <= rank < sellers.size
  decreases sellers.size - rank

  claim positions[rank] < deadline(sellers, distance, rank)

  spec next = next_after(sellers, rank)
  if next < sellers.size { is_before_deadline(positions, sellers, distance, next) }
}

pub proof fn fair_is_best(positions: [Int], sellers: [Int], distance: Int) {
  require is_reordering(positions), keeps_apart(positions, sellers, distance), distance >= 1
  require is_fair(positions, sellers, distance, sellers.size)

  claim is_best(positions, sellers, distance)

  prove every other: List<u32> {
    if is_reordering(other) and keeps_order(other, sellers) and spaces(other, sellers, distance) {
      not beats(other, positions)
    }
  } by {
    prove every rank in 0..positions.size {
      every better in 0..rank {
        other[better] != positions[rank] or not agree_above(other, positions, positions[rank])
      }
    } by {
      nothing_better_fits(positions, other, sellers, distance, better, rank)
    }
  }
}

// To take the first position from the best item, sellers with more items than its own would have to
// fill the whole top round.
pub proof fn fair_opens_with_best(
  positions: [Int],
  sellers: [Int],
  distance: Int,
  crowding: Crowding,
) {
  require is_reordering(positions), keeps_apart(positions, sellers, distance), distance >= 1
  require is_fair(positions, sellers, distance, sellers.size)
  require crowding.describes(sellers), crowding.has_room_below_best(distance)

  claim opens_with_best(positions)

  every_position_is_filled(positions)
  spec top = inverse(positions)[0]
  if top == 0 { return }

  spec (most, end) = (Int(crowding.longest.size), deadline(sellers, distance, top))
  prove passes_fairly(positions, sellers, distance, sellers.size, 0, top)
  counts_down(sellers, sellers[top], 0, top)

  // So the item at the top is from a most crowded seller, and the best item isn't.
  prove end <= distance and left_from(sellers, top) == most and crowding.longest.first != 0

  spec pressed = inverse(positions)[..end]
  prove every crowd: Crowd {
    if crowd.has(sellers, crowding.tied, most) { end <= crowding.tied }
  } by {
    prove every item in pressed { crowd.members.has(sellers[item]) } by {
      counts_down(sellers, sellers[item], 0, item)
    }

    pigeonhole(pressed, item => sellers.get(item) else 0, crowd.members)
  }
}

proof fn nothing_better_fits(
  positions: [Int],
  other: [Int],
  sellers: [Int],
  distance: Int,
  better: Int,
  rank: Int,
) {
  require is_reordering(positions), keeps_apart(positions, sellers, distance), distance >= 1
  require is_reordering(other),
    keeps_apart(other, sellers, distance),
    0 <= better < rank < sellers.size
  require is_fair(positions, sellers, distance, sellers.size),
    agree_above(other, positions, positions[rank])

  claim other[better] != positions[rank]

  spec (start, end) = (positions[rank], deadline(sellers, distance, rank))
  unfold is_fair(positions, sellers, distance, sellers.size)
  if positions[better] < start or is_blocked(positions, sellers, distance, better, start) { return }

  // The pressed items have to be in this stretch in the other order too, and they fill it.
  is_before_deadline(positions, sellers, distance, rank)
  every_position_is_filled(positions)
  spec pressed = inverse(positions)[start..end]
  prove every item in pressed {
    start <= other[item] < end and left_from(sellers, item) >= left_from(sellers, rank)
  } by {
    is_before_deadline(other, sellers, distance, item)
  }

  pigeonhole_in_range(pressed, item => other.get(item) else 0, start, end)
}
