// Adds up how far items move. spread.stet turns a whole feed's tally into the report's Movement.

import ./proofs/moves { moves_of }
import ./proofs/rules { is_reordering }

// Distances are in positions. The moves up aren't totaled, since a whole feed has as much of each.
pub data Tally {
  items_moved: Int = 0,
  total_down: Int = 0,
  furthest_up: Int = 0,
  furthest_down: Int = 0,
}

// Whether it's true of `count` items from `first_rank` on, which go to these positions.
pub spec fn Tally.is_of(self, positions: [Int], first_rank: Int, count: Int) -> Bool {
  if count > positions.size { return false }

  expected = moves_of(positions, first_rank, count)
  @items_moved == expected.moved
    and @total_down == expected.total
    and @furthest_up == expected.up
    and @furthest_down == expected.down
}

internal fn Tally.of(positions: [u32]) -> Tally {
  proved require is_reordering(positions), positions.size < 1 << 32

  claim result.is_of(positions, 0, positions.size)

  var tally = Tally {}
  for rank, position in positions {
    invariant tally.is_of(positions, 0, rank)

    proof moves.total_so_far(positions, rank + 1)
    proof moves.total_fits(positions, rank + 1)
    drop = Int(position) - rank
    tally.items_moved += Int(drop != 0)
    tally.total_down += max(drop, 0)
    tally.furthest_up = max(tally.furthest_up, -drop)
    tally.furthest_down = max(tally.furthest_down, drop)
  }

  tally
}

internal fn Tally.add(edit self, more: Tally) {
  proved require 0 <= @items_moved + more.items_moved <= Int.max_value()
  proved require 0 <= @total_down + more.total_down <= Int.max_value()

  @items_moved += more.items_moved
  @total_down += more.total_down
  @furthest_up = max(@furthest_up, more.furthest_up)
  @furthest_down = max(@furthest_down, more.furthest_down)
}
