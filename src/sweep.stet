// Moves items to their new positions in one sweep down the feed, and measures how far they go. It's
// given the positions a block at a time, and only keeps track of the stretch that's in motion.

import ./reorder { Movement }

// Positions are i32s here, and this leaves room for a run's worth of them past the bottom.
pub const max_items = (1 << 31) - 128

pub type Sweep {
  // Everything above `top` is finished. The other numbers count from there.
  top: Size = 0,
  // How many items have been sent to their positions.
  sent: Size = 0,
  // An item that's pushed out before its turn waits in a position that's still to be filled. Its
  // rank and that position are then each other's partners. Any other item is its own partner.
  partners: List<i32> = [],
  slide_at: Size = slide_interval,
  pub readonly movement: Movement = Movement {},
}

const slide_interval = 2048

pub fn Sweep.new(item_count: Size) -> Sweep {
  var sweep = Sweep {}
  sweep.partners.reserve(min(item_count, 2 * slide_interval))
  sweep
}

// Sends the next items in ranked order to these positions. No position may be given twice.
pub fn Sweep.send<T>(edit self, edit items: [T], positions: [i32]) {
  tested claim is_permutation(items, old items)

  if @sent >= @slide_at { @slide() }

  movement = measure(positions, @top + @sent)
  @movement.add(movement)
  count_up_to(
    edit @partners,
    min(@sent + positions.size + movement.furthest_down, items.size - @top),
  )
  if movement.items_moved > 0 {
    swap_each(edit items[@top..], edit @partners, positions, @top, @sent)
  }

  @sent += positions.size
}

fn swap_each<T>(edit items: [T], edit partners: [i32], positions: [i32], top: Size, sent: Size) {
  require sent + positions.size <= partners.size <= items.size

  for index, position in positions {
    items.prefetch(sent + index + 128)
    to = Int(position) - top
    (at, pushed_out) = (partners[sent + index], partners[to])
    items.swap(at, to)
    partners[pushed_out] = at
    partners[at] = pushed_out
  }
}

// Moves `top` down to the first position that's still to be filled.
simd fn Sweep.slide(edit self) {
  var finished = i32(@sent)
  for partner in @partners[@sent..] { finished = min(finished, partner) }

  @partners.remove_range(0, finished)
  for edit partner in @partners { partner -= finished }
  @top += finished
  @sent -= finished
  @slide_at = @sent + max(slide_interval, @partners.size)
}

simd fn count_up_to(edit numbers: List<i32>, size: Int) {
  require size <= max_items

  for number in numbers.size..size { numbers.push(i32(number)) }
}

// This counts twice the moves down, and not the moves up, since a whole feed has as much of each.
simd fn measure(positions: [i32], first_rank: Size) -> Movement {
  require first_rank + positions.size <= max_items

  var moved: i32 = 0, total: u64 = 0, least: i32 = 0, most: i32 = 0
  for index, position in positions {
    drop = position - i32(first_rank + index)
    moved += i32(Int(drop != 0))
    total += u64(max(drop, 0))
    least = min(least, drop)
    most = max(most, drop)
  }

  Movement {
    items_moved: moved,
    total_distance: 2 * Int(total),
    furthest_up: -Int(least),
    furthest_down: most,
  }
}
