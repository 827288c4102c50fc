// Moves items to their new positions in one sweep down the feed, and measures how far they go. It's
// given the positions a block at a time, and only keeps track of the stretch that's in motion.

part proofs/sweep

import ../tally { Tally }
import ./runs { max_narrow_items }
import ../proofs/counting { every_position_is_filled, inverse, is_inverse }
import ../proofs/moves { moves_join, moves_of }
import ../proofs/rules { is_moved, is_reordering }

pub type Sweep {
  // Everything above `top` is finished. The other numbers count from there.
  top: Size = 0,
  // How many items have been sent to their positions.
  sent: Size = 0,
  // An item that's pushed out before its turn waits in a position that's still to be filled. Its
  // rank and that position are then each other's partners. Any other item is its own partner.
  partners: List<i32> = [],
  slide_at: Size = slide_interval,
  pub readonly tally: Tally = Tally {},
  // For proofs: the position of each rank in the whole feed, and the rank for each position.
  pub readonly targets: ProofOnly<List<Int>>,
  sources: ProofOnly<List<Int>>,
}

// The first `count` items of `ranked` have been sent, and the others can all be found.
pub spec fn Sweep.has_sent<T: Exact>(self, count: Int, items: [T], ranked: [T]) -> Bool {
  count == @top + @sent
    and @is_sound()
    and items.size == ranked.size == @targets.size
    and (every at in 0..@top { identical(items[at], ranked[@sources[at]]) })
    and (every at in @top + @partners.size..items.size { identical(items[at], ranked[at]) })
    and are_found(items[@top..@top + @partners.size], ranked, @partners, @sources, @top, @sent)
}

const slide_interval = 2048

// How many items ahead the feed is fetched into the cache.
const lookahead = 128

internal fn Sweep.new(item_count: Size, targets: ProofOnly<List<Int>>) -> Sweep {
  proved require is_reordering(targets), targets.size <= max_narrow_items

  claim result.targets == targets and result.is_new()

  proof every_position_is_filled(targets)
  var sweep = Sweep { targets, sources: proof_only(inverse(targets)) }
  sweep.partners.reserve(min(item_count, 2 * slide_interval))
  sweep
}

pub spec fn Sweep.is_new(self) -> Bool { @is_sound() and @top == 0 and @partners.size == 0 }

// Sends the next items in ranked order to these positions.
//
// The claims here and in swap_each hold for every `ranked` that the feed could have been at first.
// The real one can't be passed in, since a ProofOnly can't hold items that must be finished.
internal fn Sweep.send<T: Any>(edit self, edit items: [T], positions: [u32]) {
  spec first = (old self).sent_count()
  proved require @is_sound(), first + positions.size <= items.size == @targets.size
  proved require every at in 0..positions.size { positions[at] == @targets[first + at] }

  claim is_permutation(items, old items)
  claim @targets == old @targets
  claim every ranked: List<T> {
    if (old self).has_sent(first, old items, ranked) {
      @has_sent(first + positions.size, items, ranked)
    }
  }

  if @sent >= @slide_at {
    @slide()
    proof sliding_loses_nothing(old self, self, items)
  }

  spec (before, unsent) = (self, items)
  block = measure(positions, @top + @sent)
  proof moves_join(@targets, positions, first, positions.size)
  proof moves_are_bounded(@targets, 0, first + positions.size)
  proof moves_are_bounded(positions, first, positions.size)
  @tally.add(block)
  count_up_to(edit @partners, min(@sent + positions.size + block.furthest_down, items.size - @top))
  proof growing_loses_nothing(before, @partners, items)
  if block.items_moved > 0 {
    swap_each(
      edit items[@top..@top + @partners.size],
      edit @partners,
      positions,
      @top,
      @sent,
      @sources,
    )
  } else {
    proof staying_loses_nothing(
      items[@top..@top + @partners.size],
      @partners,
      @sources,
      @top,
      @sent,
      positions.size,
    )
  }

  @sent += positions.size
}

pub spec fn Sweep.sent_count(self) -> Int { @top + @sent }

fn swap_each<T: Any>(
  edit items: [T],
  edit partners: [i32],
  positions: [u32],
  top: Size,
  sent: Size,
  sources: ProofOnly<List<Int>>,
) {
  require sent + positions.size <= partners.size, partners.size == items.size
  proved require are_paired(partners, sources, top, sent)
  proved require every at in 0..positions.size {
    top <= positions[at] < top + items.size and sources[positions[at]] == top + sent + at
  }

  claim is_permutation(items, old items)
  claim are_paired(partners, sources, top, sent + positions.size)
  claim every ranked: List<T> {
    if are_found(old items, ranked, old partners, sources, top, sent) {
      are_found(items, ranked, partners, sources, top, sent + positions.size)
    }
  }

  // The processor makes each read of `partners` wait for the writes before it, which often hit the
  // same place. So two items share one wait, and the second allows for what the first did.
  for pair in 0..positions.size / 2 {
    invariant is_permutation(items, old items)
    invariant are_paired(partners, sources, top, sent + 2 * pair)
    invariant every ranked: List<T> {
      if are_found(old items, ranked, old partners, sources, top, sent) {
        are_found(items, ranked, partners, sources, top, sent + 2 * pair)
      }
    }

    rank = sent + 2 * pair
    items.prefetch(rank + lookahead)
    (to, next_to) = (Int(positions[2 * pair]) - top, Int(positions[2 * pair + 1]) - top)
    (at, pushed_out) = (partners[rank], partners[to])
    (was_at, was_there) = (partners[rank + 1], partners[next_to])
    next_at = if pushed_out == rank + 1 { at } else { was_at }
    next_pushed_out = if next_to == at { pushed_out } else { was_there }
    proof one_swap(items, partners, sources, top, rank, to)
    pair_up(edit partners, at, pushed_out)
    spec between = partners
    prove next_at == between[rank + 1] and next_pushed_out == between[next_to]
    proof one_swap(swapped(items, at, to), between, sources, top, rank + 1, next_to)
    pair_up(edit partners, next_at, next_pushed_out)
    items.swap(at, to)
    items.swap(next_at, next_to)
  }

  if positions.size % 2 == 1 {
    last = positions.size - 1
    to = Int(positions[last]) - top
    at = partners[sent + last]
    pair_up(edit partners, at, partners[to])
    items.swap(at, to)
  }
}

inline fn pair_up(edit partners: [i32], position: i32, rank: i32) {
  partners[rank] = position
  partners[position] = rank
}

// Moves `top` down to the first position that's still to be filled.
simd fn Sweep.slide(edit self) {
  proved require @is_sound()

  claim @is_sound() and @has_slid_from(old self)

  var finished = i32(@sent)
  for at, partner in @partners[@sent..] {
    invariant 0 <= finished <= @sent,
      every seen in @sent..@sent + at { finished <= @partners[seen] }

    finished = min(finished, partner)
  }

  @partners.remove_range(0, finished)
  for edit partner in @partners { partner -= finished }

  @top += finished
  @sent -= finished
  @slide_at = @sent + max(slide_interval, @partners.size)
}

simd fn count_up_to(edit numbers: List<i32>, size: Int) {
  require size <= max_narrow_items

  claim has_counted(numbers, old numbers) and numbers.size == max(size, old numbers.size)

  for number in numbers.size..size { numbers.push(i32(number)) }
}

// The tally of one block. Unlike Tally.of, it works in 32 bits where it can.
simd fn measure(positions: [u32], first_rank: Size) -> Tally {
  require first_rank + positions.size <= max_narrow_items
  proved require every position in positions { position < max_narrow_items }

  claim result.is_of(positions, first_rank, positions.size)

  var moved: u32 = 0, total: u64 = 0, up: u32 = 0, down: u32 = 0, rank = u32(first_rank)
  for at, position in positions {
    invariant rank == first_rank + at, moved <= at, total <= at * max_narrow_items

    lower = max(position, rank)
    moved += u32(Int(position != rank))
    total += u64(lower - rank)
    up = max(up, lower - position)
    down = max(down, lower - rank)
    rank += 1
  }

  Tally { items_moved: moved, total_down: Int(total), furthest_up: up, furthest_down: down }
}
