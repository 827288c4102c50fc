// Moves items to their new positions in place, and measures how far that takes them.

import ../spread { Movement }
import ./proofs/counting { sums_over_ranks }
import ./proofs/rules { is_moved, is_reordering, is_unmoved }

pub spec fn largest_rise(positions: [Int], count: Int) -> Int {
  require count <= positions.size

  if count <= 0 { return 0 }
  max(largest_rise(positions, count - 1), count - 1 - positions[count - 1])
}

pub spec fn largest_drop(positions: [Int], count: Int) -> Int {
  require count <= positions.size

  if count <= 0 { return 0 }
  max(largest_drop(positions, count - 1), positions[count - 1] - (count - 1))
}

internal fn movement_of(positions: [u32]) -> Movement {
  proved require is_reordering(positions), positions.size < 1 << 32

  claim result.measures(positions, positions.size)

  var movement = Movement {}
  for rank, position in positions {
    invariant movement.measures(positions, rank)

    proof total_fits(positions, rank + 1)
    drop = Int(position) - rank
    movement.items_moved += Int(drop != 0)
    movement.total_distance += drop.abs()
    movement.furthest_up = max(movement.furthest_up, -drop)
    movement.furthest_down = max(movement.furthest_down, drop)
  }

  movement
}

// Enough chains of swaps to keep the memory system busy.
const chain_count = 64

// Moves items[i] to positions[i]. Each position has to be listed once.
//
// Each swap sends an item to its final position, and brings back one that has to be sent on in
// turn. Following one such chain would wait for a cache miss at every step, so many chains take
// turns, and their misses overlap.
internal fn apply<T: Any>(edit items: [T], take positions: List<u32>) {
  require positions.size == items.size

  proved require is_reordering(positions)

  claim is_permutation(items, old items)
  claim is_moved(items, old items, old positions)
  claim never panics
  claim terminates

  // Every position before `scanned` has its final item, or is in `unsettled`.
  var unsettled = List<Int>(), scanned = 0
  loop {
    invariant is_under_way(items, positions, old items, old positions)
    invariant 0 <= scanned <= items.size, every at in unsettled { 0 <= at < items.size }
    decreases misplaced_count(positions) + unsettled.size + 2 * (items.size - scanned)

    while unsettled.size < chain_count and scanned < items.size {
      if positions[scanned] != scanned { unsettled.push(scanned) }
      scanned += 1
    }

    if unsettled.is_empty() { return }

    var kept = 0
    spec (turns, misplaced) = (unsettled, misplaced_count(positions))
    for turn in 0..unsettled.size {
      invariant 0 <= kept <= turn, unsettled.size == turns.size
      invariant every at in 0..scanned {
        positions[at] == at or unsettled[..kept].has(at) or unsettled[turn..].has(at)
      }

      at = unsettled[turn]
      target = positions[at]
      spec before = positions
      items.swap(at, target)
      positions.swap(at, target)
      proof swap_settles(before, positions, at, target)

      // This doesn't look at what came back, since that would wait for it.
      unsettled[kept] = at
      kept += Int(target != at)
    }

    unsettled.truncate(kept)
  }
}

// Each item, wherever it is now, is listed with the position that it has to reach.
spec fn is_under_way<T: Exact>(items: [T], positions: [Int], ranked: [T], targets: [Int]) -> Bool {
  items.size == ranked.size
    and positions.size == ranked.size
    and targets.size == ranked.size
    and is_reordering(positions)
    and every at in 0..items.size {
      every rank in 0..items.size {
        if positions[at] == targets[rank] { identical(items[at], ranked[rank]) }
      }
    }
}

spec fn misplaced_count(positions: [Int]) -> Int {
  range_list(0, positions.size).count(at => positions[at] != at)
}

proof fn swap_settles(before: [Int], after: [Int], at: Int, target: Int) {
  require is_reordering(before), 0 <= at < before.size, target == before[at]
  require after == before.with_item_at(at, before[target]).with_item_at(target, target)

  claim misplaced_count(after) + Int(target != at) <= misplaced_count(before)

  spec between = before.with_item_at(at, before[target])
  spec all = range_list(0, before.size)
  count_differs_at(all, target, k => between[k] != k, k => after[k] != k)
}

pub proof fn nothing_moves(positions: [Int], count: Int) {
  require is_unmoved(positions), 0 <= count <= positions.size

  claim Movement {}.measures(positions, count)

  if count > 0 { nothing_moves(positions, count - 1) }
}

// Even the longest feed, turned upside down, moves by a little less than 2^63 in all. No item goes
// further than it would by way of the middle.
proof fn total_fits(positions: [Int], count: Int) {
  require is_reordering(positions), 0 <= count <= positions.size < 1 << 32

  claim range_list(0, count).sum(rank => (positions[rank] - rank).abs()) <= Int.max_value()

  by_way_of_middle(positions, count, positions.size)
  sums_over_ranks(positions, from_middle)
  sum_from_middle(positions.size)
}

// In half positions.
spec fn from_middle(position: Int) -> Int { (2 * position + 1 - (1 << 32)).abs() }

proof fn by_way_of_middle(positions: [Int], count: Int, end: Int) {
  require 0 <= count <= end <= positions.size
  decreases end

  claim 2 * range_list(0, count).sum(rank => (positions[rank] - rank).abs())
    <= positions[..end].sum(from_middle) + range_list(0, end).sum(from_middle)

  if end > 0 { by_way_of_middle(positions, min(count, end - 1), end - 1) }
}

proof fn sum_from_middle(end: Int) {
  require 0 <= end < 1 << 32

  spec product = end * ((1 << 32) - end)
  claim range_list(0, end).sum(from_middle)
    == if end <= 1 << 31 { product } else { (1 << 63) - product }
  claim range_list(0, end).sum(from_middle) < 1 << 63

  if end > 0 { sum_from_middle(end - 1) }
}
