// Moves items to their new positions in one sweep down the feed, and measures how far they go. It's
// given the positions a block at a time, and only keeps track of the stretch that's in motion.

import ./reorder { Movement }
import ./runs { max_items }

pub type Sweep {
  // Everything above `top` is finished. The other numbers count from there.
  top: Size = 0,
  // How many items have been sent to their positions.
  sent: Size = 0,
  // An item that's pushed out before its turn waits in a position that's still to be filled. Its
  // rank and that position are then each other's partners. Any other item is its own partner.
  partners: List<i32> = [],
  slide_at: Size = slide_interval,
  pub readonly movement: Movement = Movement {},
}

const slide_interval = 2048

// How many items ahead the feed is fetched into the cache.
const lookahead = 128

pub fn Sweep.new(item_count: Size) -> Sweep {
  var sweep = Sweep {}
  sweep.partners.reserve(min(item_count, 2 * slide_interval))
  sweep
}

// Sends the next items in ranked order to these positions. No position may be given twice.
pub fn Sweep.send<T>(edit self, edit items: [T], positions: [u32]) {
  claim is_permutation(items, old items)

  if @sent >= @slide_at { @slide() }

  movement = measure(positions, @top + @sent)
  @movement.add(movement)
  count_up_to(
    edit @partners,
    min(@sent + positions.size + movement.furthest_down, items.size - @top),
  )
  if movement.items_moved > 0 {
    swap_each(edit items[@top..@top + @partners.size], edit @partners, positions, @top, @sent)
  }

  @sent += positions.size
}

fn swap_each<T>(edit items: [T], edit partners: [i32], positions: [u32], top: Size, sent: Size) {
  require sent + positions.size <= partners.size, partners.size == items.size

  // The processor makes each read of `partners` wait for the writes before it, which often hit the
  // same place. So two items share one wait, and the second allows for what the first did.
  for pair in 0..positions.size / 2 {
    rank = sent + 2 * pair
    items.prefetch(rank + lookahead)
    (to, next_to) = (Int(positions[2 * pair]) - top, Int(positions[2 * pair + 1]) - top)
    (at, pushed_out) = (partners[rank], partners[to])
    (was_at, was_there) = (partners[rank + 1], partners[next_to])
    next_at = if pushed_out == rank + 1 { at } else { was_at }
    next_pushed_out = if next_to == at { pushed_out } else { was_there }
    pair_up(edit partners, at, pushed_out)
    pair_up(edit partners, next_at, next_pushed_out)
    items.swap(at, to)
    items.swap(next_at, next_to)
  }

  if positions.size % 2 == 1 {
    last = positions.size - 1
    to = Int(positions[last]) - top
    at = partners[sent + last]
    pair_up(edit partners, at, partners[to])
    items.swap(at, to)
  }
}

inline fn pair_up(edit partners: [i32], position: i32, rank: i32) {
  partners[rank] = position
  partners[position] = rank
}

// Moves `top` down to the first position that's still to be filled.
simd fn Sweep.slide(edit self) {
  var finished = i32(@sent)
  for partner in @partners[@sent..] { finished = min(finished, partner) }

  @partners.remove_range(0, finished)
  for edit partner in @partners { partner -= finished }
  @top += finished
  @sent -= finished
  @slide_at = @sent + max(slide_interval, @partners.size)
}

simd fn count_up_to(edit numbers: List<i32>, size: Int) {
  require size <= max_items

  for number in numbers.size..size { numbers.push(i32(number)) }
}

// This counts twice the moves down, and not the moves up, since a whole feed has as much of each.
simd fn measure(positions: [u32], first_rank: Size) -> Movement {
  require first_rank + positions.size <= max_items

  var moved: u32 = 0, total: u64 = 0, up: u32 = 0, down: u32 = 0, rank = u32(first_rank)
  for position in positions {
    lower = max(position, rank)
    moved += u32(Int(position != rank))
    total += u64(lower - rank)
    up = max(up, lower - position)
    down = max(down, lower - rank)
    rank += 1
  }

  Movement {
    items_moved: moved,
    total_distance: 2 * Int(total),
    furthest_up: up,
    furthest_down: down,
  }
}
