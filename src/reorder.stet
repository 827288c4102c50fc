// Moves items to their new positions in place.

import ./proofs/rules { is_moved, is_reordering }

// Enough chains of swaps to keep the memory system busy.
const chain_count = 64

// Moves items[i] to positions[i]. Each position has to be listed once.
//
// Each swap sends an item to its final position, and brings back one that has to be sent on in
// turn. Following one such chain would wait for a cache miss at every step, so many chains take
// turns, and their misses overlap.
internal fn apply<T: Any>(edit items: [T], take positions: List<u32>) {
  require positions.size == items.size

  proved require is_reordering(positions)

  claim is_permutation(items, old items)
  claim is_moved(items, old items, old positions)
  claim never panics
  claim terminates

  // Every position before `scanned` has its final item, or is in `unsettled`.
  var unsettled = List<Int>(), scanned = 0
  loop {
    invariant is_under_way(items, positions, old items, old positions)
    invariant 0 <= scanned <= items.size, every at in unsettled { 0 <= at < items.size }
    decreases misplaced_count(positions) + unsettled.size + 2 * (items.size - scanned)

    while unsettled.size < chain_count and scanned < items.size {
      if positions[scanned] != scanned { unsettled.push(scanned) }
      scanned += 1
    }

    if unsettled.is_empty() { return }

    var kept = 0
    spec (turns, misplaced) = (unsettled, misplaced_count(positions))
    for turn in 0..unsettled.size {
      invariant 0 <= kept <= turn, unsettled.size == turns.size
      invariant every at in 0..scanned {
        positions[at] == at or unsettled[..kept].has(at) or unsettled[turn..].has(at)
      }

      at = unsettled[turn]
      target = positions[at]
      spec before = positions
      items.swap(at, target)
      positions.swap(at, target)
      proof swap_settles(before, positions, at, target)

      // This doesn't look at what came back, since that would wait for it.
      unsettled[kept] = at
      kept += Int(target != at)
    }

    unsettled.truncate(kept)
  }
}

// Each item, wherever it is now, is listed with the position that it has to reach.
spec fn is_under_way<T: Exact>(items: [T], positions: [Int], ranked: [T], targets: [Int]) -> Bool {
  items.size == ranked.size
    and positions.size == ranked.size
    and targets.size == ranked.size
    and is_reordering(positions)
    and every at in 0..items.size {
      every rank in 0..items.size {
        if positions[at] == targets[rank] { identical(items[at], ranked[rank]) }
      }
    }
}

spec fn misplaced_count(positions: [Int]) -> Int {
  range_list(0, positions.size).count(at => positions[at] != at)
}

proof fn swap_settles(before: [Int], after: [Int], at: Int, target: Int) {
  require is_reordering(before), 0 <= at < before.size, target == before[at]
  require after == before.with_item_at(at, before[target]).with_item_at(target, target)

  claim misplaced_count(after) + Int(target != at) <= misplaced_count(before)

  spec between = before.with_item_at(at, before[target])
  spec all = range_list(0, before.size)
  count_differs_at(all, target, k => between[k] != k, k => after[k] != k)
}
