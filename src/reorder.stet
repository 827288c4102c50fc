// Moves items to their new positions in place, and measures how far that takes them.

// Distances are in positions, and up is toward the top of the feed.
pub data Movement {
  items_moved: Int = 0,
  total_distance: Int = 0,
  furthest_up: Int = 0,
  furthest_down: Int = 0,
}

pub fn Movement.of(positions: [u32]) -> Movement {
  var movement = Movement {}
  for rank, position in positions {
    drop = Int(position) - rank
    movement.items_moved += Int(drop != 0)
    movement.total_distance += drop.abs()
    movement.furthest_up = max(movement.furthest_up, -drop)
    movement.furthest_down = max(movement.furthest_down, drop)
  }

  movement
}

pub fn Movement.add(edit self, more: Movement) {
  @items_moved += more.items_moved
  @total_distance += more.total_distance
  @furthest_up = max(@furthest_up, more.furthest_up)
  @furthest_down = max(@furthest_down, more.furthest_down)
}

// Enough chains of swaps to keep the memory system busy.
const chain_count = 64

// Moves items[i] to positions[i]. Each position has to be listed once.
//
// Each swap sends an item to its final position, and brings back one that has to be sent on in
// turn. Following one such chain would wait for a cache miss at every step, so many chains take
// turns, and their misses overlap.
pub fn apply<T>(edit items: [T], take positions: List<u32>) {
  require positions.size == items.size

  claim is_permutation(items, old items)

  // Every position before `scanned` has its final item, or is in `unsettled`.
  var unsettled = List<Int>(), scanned = 0
  loop {
    while unsettled.size < chain_count and scanned < items.size {
      if positions[scanned] != scanned { unsettled.push(scanned) }
      scanned += 1
    }

    if unsettled.is_empty() { return }

    var kept = 0
    for turn in 0..unsettled.size {
      at = unsettled[turn]
      target = positions[at]
      items.swap(at, target)
      positions.swap(at, target)

      // This doesn't look at what came back, since that would wait for it.
      unsettled[kept] = at
      kept += Int(target != at)
    }

    unsettled.truncate(kept)
  }
}
