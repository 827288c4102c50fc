// How many items a seller can have in a spaced stretch of any order. It's all proof, and none of it
// runs.

import ../../proofs/counting { every_position_is_filled, inverse }
import ../../proofs/rules { count_from, is_reordering, spaces_top }

// The positions from `start` up to `end`, in an order of a feed.
pub spec data Stretch { sellers: List<Int>, positions: List<Int>, start: Int, end: Int }

pub spec fn Stretch.holds(self, seller: Int, rank: Int) -> Bool {
  0 <= rank < @sellers.size == @positions.size
    and @sellers[rank] == seller
    and @start <= @positions[rank] < @end
}

// How many of the seller's items it has, from this rank on.
pub spec fn Stretch.count(self, seller: Int, rank: Int) -> Int {
  require rank >= 0
  decreases @sellers.size - rank

  claim 0 <= result <= count_from(@sellers, seller, rank)

  if rank >= @sellers.size { return 0 }
  Int(@holds(seller, rank)) + @count(seller, rank + 1)
}

pub proof fn skips_earlier_items(stretch: Stretch, seller: Int, first: Int) {
  require first >= 0, every rank in 0..first { not stretch.holds(seller, rank) }
  decreases first

  claim stretch.count(seller, 0) == stretch.count(seller, first)

  if first > 0 { skips_earlier_items(stretch, seller, first - 1) }
}

pub proof fn has_one_for_each_round(stretch: Stretch, distance: Int, rounds: Int, seller: Int) {
  require spaces_top(stretch.positions, stretch.sellers, distance, stretch.end)
  require distance >= 1, rounds >= 0, 0 <= stretch.end - stretch.start <= rounds * distance
  decreases rounds

  claim stretch.count(seller, 0) <= rounds

  if rounds > 0 {
    spec middle = min(stretch.start + distance, stretch.end)
    splits(stretch, middle, seller, 0)
    round_has_one(Stretch { ..stretch, end: middle }, distance, seller, 0)
    has_one_for_each_round(Stretch { ..stretch, start: middle }, distance, rounds - 1, seller)
  }
}

// Each of its positions has some seller's item.
pub proof fn is_within_limits(stretch: Stretch, limits: [Int]) {
  require is_reordering(stretch.positions),
    every seller in stretch.sellers { 0 <= seller < limits.size }
  require 0 <= stretch.start <= stretch.end <= stretch.sellers.size == stretch.positions.size
  require every seller in 0..limits.size { stretch.count(seller, 0) <= limits[seller] }
  decreases stretch.end

  claim stretch.end - stretch.start <= limits.sum()

  if stretch.start == stretch.end { return }

  every_position_is_filled(stretch.positions)
  spec last = stretch.end - 1
  spec rank = inverse(stretch.positions)[last]
  spec owner = stretch.sellers[rank]
  spec (above, fewer) =
    (Stretch { ..stretch, end: last }, limits.with_item_at(owner, limits[owner] - 1))
  counts_item(Stretch { ..stretch, start: last }, owner, rank, 0)
  prove every seller in 0..limits.size { above.count(seller, 0) <= fewer[seller] } by {
    splits(stretch, last, seller, 0)
  }

  is_within_limits(above, fewer)
}

proof fn splits(stretch: Stretch, middle: Int, seller: Int, rank: Int) {
  require stretch.start <= middle <= stretch.end, rank >= 0
  decreases stretch.sellers.size - rank

  spec (above, below) = (Stretch { ..stretch, end: middle }, Stretch { ..stretch, start: middle })
  claim stretch.count(seller, rank) == above.count(seller, rank) + below.count(seller, rank)

  if rank < stretch.sellers.size { splits(stretch, middle, seller, rank + 1) }
}

proof fn counts_item(stretch: Stretch, seller: Int, item: Int, rank: Int) {
  require stretch.holds(seller, item), 0 <= rank <= item
  decreases item - rank

  claim stretch.count(seller, rank) >= 1

  if rank < item { counts_item(stretch, seller, item, rank + 1) }
}

proof fn round_has_one(round: Stretch, distance: Int, seller: Int, rank: Int) {
  require spaces_top(round.positions, round.sellers, distance, round.end)
  require round.end - round.start <= distance, rank >= 0
  decreases round.sellers.size - rank

  claim round.count(seller, rank)
    == Int(any item in rank..round.sellers.size { round.holds(seller, item) })

  if rank < round.sellers.size { round_has_one(round, distance, seller, rank + 1) }
}
