// Counting arguments, above all why the sellers' counts limit the distance. It's all proof, and
// none of it runs.

import ./rules {
  count_from, is_out_of_reach, is_out_of_reach_below_best, is_reordering, is_spaced, left_from,
  opens_with_best, spaces,
}

pub proof fn counts_down(sellers: [Int], seller: Int, rank: Int, later: Int) {
  require 0 <= rank <= later
  decreases later - rank

  claim 0 <= count_from(sellers, seller, rank) - count_from(sellers, seller, later) <= later - rank

  if rank < later { counts_down(sellers, seller, rank + 1, later) }
}

pub proof fn counts_skip(sellers: [Int], seller: Int, rank: Int, later: Int) {
  require 0 <= rank <= later <= sellers.size,
    every between in rank..later { sellers[between] != seller }
  decreases later - rank

  claim count_from(sellers, seller, rank) == count_from(sellers, seller, later)

  if rank < later { counts_skip(sellers, seller, rank + 1, later) }
}

pub proof fn fewer_are_left(sellers: [Int], rank: Int, later: Int) {
  require 0 <= rank < later < sellers.size, sellers[rank] == sellers[later]

  claim left_from(sellers, rank) > left_from(sellers, later) >= 1
}

// The seller's next item after this one, or the feed's size.
pub spec fn next_after(sellers: [Int], rank: Int) -> Int {
  opaque

  require 0 <= rank < sellers.size

  claim rank < result <= sellers.size
    and (result == sellers.size or sellers[result] == sellers[rank])
  claim every between in rank + 1..result { sellers[between] != sellers[rank] }
  claim left_from(sellers, rank) == left_from(sellers, result) + 1

  next = rank + 1 + (sellers[rank + 1..].find(sellers[rank]) else sellers.size - rank - 1)
  proof counts_skip(sellers, sellers[rank], rank + 1, next)
  next
}

// The rank of the item that goes to each position.
pub spec fn inverse(positions: [Int]) -> [Int] {
  opaque

  claim result.size == positions.size

  range_list(0, positions.size).map(position => positions.find(position) else 0)
}

pub spec fn is_inverse(ranks: [Int], positions: [Int]) -> Bool {
  ranks.size == positions.size and every at in 0..ranks.size {
    0 <= ranks[at] < ranks.size
      and positions[ranks[at]] == at
      and 0 <= positions[at] < ranks.size
      and ranks[positions[at]] == at
  }
}

pub proof fn every_position_is_filled(positions: [Int]) {
  require is_reordering(positions)

  claim is_inverse(inverse(positions), positions)

  pigeonhole_in_range(positions, position => position, 0, positions.size)
}

pub proof fn is_permutation_of_ranks(positions: [Int]) {
  require is_reordering(positions)

  claim is_permutation(positions, range_list(0, positions.size))

  spec ranks = range_list(0, positions.size)
  every_position_is_filled(positions)
  prove every at in 0..positions.size { positions.count_of(at) == 1 == ranks.count_of(at) }
}

pub proof fn sums_over_ranks(positions: [Int], term: fn(Int) -> Int) {
  require is_reordering(positions)

  claim positions.sum(term) == range_list(0, positions.size).sum(term)

  is_permutation_of_ranks(positions)
}

// These are different sellers, and each has `most` items.
pub spec fn is_crowd(sellers: [Int], crowd: [Int], most: Int) -> Bool {
  every later in 0..crowd.size {
    count_from(sellers, crowd[later], 0) == most
      and every earlier in 0..later { crowd[earlier] != crowd[later] }
  }
}

// If the crowd has nothing above `start`, a seller's last item is at least (most - 1) * distance
// below that, and the crowd's last items each need a position of their own.
pub proof fn crowd_needs_room(
  sellers: [Int],
  crowd: [Int],
  most: Int,
  positions: [Int],
  distance: Int,
  start: Int,
) {
  require is_crowd(sellers, crowd, most), most >= 1, crowd.size >= 1, distance >= 1
  require is_reordering(positions), spaces(positions, sellers, distance)
  require start >= 0, every seller in crowd { starts_from(sellers, positions, seller, start) }

  claim start + (most - 1) * distance + crowd.size <= sellers.size

  spec size = sellers.size
  spec lowest = start + (most - 1) * distance
  prove every seller in crowd {
    lowest <= last_position(sellers, positions, seller, size) < size
  } by {
    last_is_low(sellers, positions, distance, seller, start, size)
  }

  pigeonhole_in_range(
    crowd,
    seller => last_position(sellers, positions, seller, size),
    lowest,
    size,
  )
}

pub proof fn crowd_rules_out(sellers: [Int], crowd: [Int], most: Int, distance: Int) {
  require is_crowd(sellers, crowd, most), most >= 1, crowd.size >= 1, distance >= 1
  require (most - 1) * distance + crowd.size > sellers.size

  claim is_out_of_reach(sellers, distance) and not is_spaced(sellers, distance)

  prove every positions: List<u32> {
    not (is_reordering(positions) and spaces(positions, sellers, distance))
  } by {
    crowd_needs_room(sellers, crowd, most, positions, distance, 0)
  }

  if is_spaced(sellers, distance) {
    crowd_needs_room(sellers, crowd, most, range_list(0, sellers.size), distance, 0)
  }
}

// With the best item first, a crowd that it's not in has one position less.
pub proof fn crowd_rules_out_below_best(sellers: [Int], crowd: [Int], most: Int, distance: Int) {
  spec start = Int(left_from(sellers, 0) < most)

  require is_crowd(sellers, crowd, most), most >= 1, crowd.size >= 1, distance >= 1
  require start + (most - 1) * distance + crowd.size > sellers.size

  claim is_out_of_reach_below_best(sellers, distance)

  prove every positions: List<u32> {
    not (is_reordering(positions)
      and opens_with_best(positions)
      and spaces(positions, sellers, distance))
  } by {
    crowd_needs_room(sellers, crowd, most, positions, distance, start)
  }
}

// The crowd's items are all different ones, and the best item may not be among them.
pub proof fn crowd_fits(sellers: [Int], crowd: [Int], most: Int) {
  require is_crowd(sellers, crowd, most)

  claim Int(0 < left_from(sellers, 0) < most) + crowd.size * most <= sellers.size

  counts_fit(sellers, crowd, most, Int(0 < left_from(sellers, 0) < most))
}

proof fn counts_fit(sellers: [Int], crowd: [Int], most: Int, rank: Int) {
  require is_crowd(sellers, crowd, most), 0 <= rank <= sellers.size
  decreases sellers.size - rank

  claim crowd.sum(seller => count_from(sellers, seller, rank)) <= sellers.size - rank

  if rank < sellers.size { counts_fit(sellers, crowd, most, rank + 1) }
}

// The last position above `end` that the seller has, or -1.
spec fn last_position(sellers: [Int], positions: [Int], seller: Int, end: Int) -> Int {
  claim result == -1 or (0 <= result < end and has_position(sellers, positions, seller, result))

  if end <= 0 { return -1 }
  if has_position(sellers, positions, seller, end - 1) { return end - 1 }
  last_position(sellers, positions, seller, end - 1)
}

spec fn has_position(sellers: [Int], positions: [Int], seller: Int, position: Int) -> Bool {
  positions.size == sellers.size
    and any rank in 0..sellers.size { sellers[rank] == seller and positions[rank] == position }
}

spec fn starts_from(sellers: [Int], positions: [Int], seller: Int, start: Int) -> Bool {
  positions.size == sellers.size
    and every rank in 0..sellers.size { sellers[rank] != seller or positions[rank] >= start }
}

// How many of the seller's items from this rank on have positions above `end`.
spec fn count_above(sellers: [Int], positions: [Int], seller: Int, end: Int, rank: Int) -> Int {
  require positions.size == sellers.size, rank >= 0
  decreases sellers.size - rank

  if rank >= sellers.size { return 0 }
  Int(sellers[rank] == seller and 0 <= positions[rank] < end)
    + count_above(sellers, positions, seller, end, rank + 1)
}

proof fn one_more_above(sellers: [Int], positions: [Int], seller: Int, end: Int, rank: Int) {
  require positions.size == sellers.size, is_reordering(positions), rank >= 0
  decreases sellers.size - rank

  claim count_above(sellers, positions, seller, end + 1, rank)
    == count_above(sellers, positions, seller, end, rank)
      + Int(any at in rank..sellers.size { sellers[at] == seller and positions[at] == end })

  if rank < sellers.size { one_more_above(sellers, positions, seller, end, rank + 1) }
}

proof fn last_is_low(
  sellers: [Int],
  positions: [Int],
  distance: Int,
  seller: Int,
  start: Int,
  end: Int,
) {
  require is_reordering(positions), spaces(positions, sellers, distance), end >= 0, distance >= 1
  require start >= 0, starts_from(sellers, positions, seller, start)
  decreases end

  spec count = count_above(sellers, positions, seller, end, 0)
  claim count == 0
    or (count > 0
      and last_position(sellers, positions, seller, end) >= start + (count - 1) * distance >= 0)

  if end > 0 {
    last_is_low(sellers, positions, distance, seller, start, end - 1)
    one_more_above(sellers, positions, seller, end - 1, 0)
  }
}
