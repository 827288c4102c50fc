// Moves items to their new positions in place, and measures how far that takes them.

// Distances are in positions, and up is toward the top of the feed.
pub data Movement {
  items_moved: Int = 0,
  total_distance: Int = 0,
  furthest_up: Int = 0,
  furthest_down: Int = 0,
}

pub fn Movement.of(positions: [u32]) -> Movement {
  var movement = Movement {}
  for rank, position in positions {
    drop = Int(position) - rank
    movement.items_moved += Int(drop != 0)
    movement.total_distance += drop.abs()
    movement.furthest_up = max(movement.furthest_up, -drop)
    movement.furthest_down = max(movement.furthest_down, drop)
  }

  movement
}

// Moves items[i] to positions[i]. Each position has to be listed once.
pub fn apply<T>(edit items: [T], take positions: List<u32>) {
  require positions.size == items.size

  claim is_permutation(items, old items)

  for at in 0..items.size {
    // Each swap puts one item in its final position.
    while positions[at] != at {
      target = positions[at]
      items.swap(at, target)
      positions.swap(at, target)
    }
  }
}
