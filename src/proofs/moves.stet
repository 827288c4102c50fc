// What a Tally should hold, and why the total distance fits in an Int.

import ./counting { sums_over_ranks }
import ./rules { is_reordering, is_unmoved }

// The total is only of the moves down.
pub spec data Moves { moved: Int = 0, total: Int = 0, up: Int = 0, down: Int = 0 }

pub spec fn Moves.plus(self, more: Moves) -> Moves {
  Moves {
    moved: @moved + more.moved,
    total: @total + more.total,
    up: max(@up, more.up),
    down: max(@down, more.down),
  }
}

pub spec fn moves_of(positions: [Int], first_rank: Int, count: Int) -> Moves {
  require count <= positions.size

  claim result.moved >= 0 and result.total >= 0 and result.up >= 0 and result.down >= 0

  if count <= 0 { return Moves {} }
  drop = positions[count - 1] - (first_rank + count - 1)
  last = Moves { moved: Int(drop != 0), total: max(drop, 0), up: -drop, down: drop }
  moves_of(positions, first_rank, count - 1).plus(last)
}

pub proof fn moves_join(positions: [Int], block: [Int], first: Int, count: Int) {
  require first >= 0, 0 <= count <= block.size, first + count <= positions.size
  require every at in 0..count { block[at] == positions[first + at] }

  claim moves_of(positions, 0, first + count)
    == moves_of(positions, 0, first).plus(moves_of(block, first, count))

  if count > 0 { moves_join(positions, block, first, count - 1) }
}

pub proof fn nothing_moves(positions: [Int], count: Int) {
  require is_unmoved(positions), 0 <= count <= positions.size

  claim moves_of(positions, 0, count) == Moves {}

  if count > 0 { nothing_moves(positions, count - 1) }
}

pub proof fn half_is_down(positions: [Int]) {
  require is_reordering(positions)

  claim 2 * moves_of(positions, 0, positions.size).total
    == range_list(0, positions.size).sum(rank => (positions[rank] - rank).abs())

  total_so_far(positions, positions.size)
  sums_over_ranks(positions, position => position)
}

pub proof fn total_so_far(positions: [Int], count: Int) {
  require 0 <= count <= positions.size

  spec (total, ranks) = (moves_of(positions, 0, count).total, range_list(0, count))
  claim total <= ranks.sum(rank => (positions[rank] - rank).abs())
  claim 2 * total
    == ranks.sum(rank => (positions[rank] - rank).abs())
      + positions[..count].sum(position => position)
      - ranks.sum(position => position)

  if count > 0 { total_so_far(positions, count - 1) }
}

// Even the longest feed, turned upside down, moves by a little less than 2^63 in all. No item goes
// further than it would by way of the middle.
pub proof fn total_fits(positions: [Int], count: Int) {
  require is_reordering(positions), 0 <= count <= positions.size < 1 << 32

  claim range_list(0, count).sum(rank => (positions[rank] - rank).abs()) <= Int.max_value()

  by_way_of_middle(positions, count, positions.size)
  sums_over_ranks(positions, from_middle)
  sum_from_middle(positions.size)
}

// In half positions.
spec fn from_middle(position: Int) -> Int { (2 * position + 1 - (1 << 32)).abs() }

proof fn by_way_of_middle(positions: [Int], count: Int, end: Int) {
  require 0 <= count <= end <= positions.size
  decreases end

  claim 2 * range_list(0, count).sum(rank => (positions[rank] - rank).abs())
    <= positions[..end].sum(from_middle) + range_list(0, end).sum(from_middle)

  if end > 0 { by_way_of_middle(positions, min(count, end - 1), end - 1) }
}

proof fn sum_from_middle(end: Int) {
  require 0 <= end < 1 << 32

  spec product = end * ((1 << 32) - end)
  claim range_list(0, end).sum(from_middle)
    == if end <= 1 << 31 { product } else { (1 << 63) - product }
  claim range_list(0, end).sum(from_middle) < 1 << 63

  if end > 0 { sum_from_middle(end - 1) }
}
