// What both paths return, and what they promise of it.

import ./fallback { Fallback }
import ./queues { Queue, max_items }
import ./reorder
import ./tally { Tally }
import ./proofs/moves
import ./proofs/rules {
  alternates, is_best, is_best_top, is_dead_end, spaces_top, takes_turns, is_most_crowded, is_moved,
  is_reordering, is_out_of_reach, is_spaced, is_top_out_of_reach, is_unmoved, is_widest,
  keeps_apart, opens_with_best,
}

// What became of a feed. The crowded seller is only known if the wanted distance wasn't achieved.
pub data Outcome {
  achieved: Int,
  tally: Tally,
  crowded_position: Size,
  crowded_count: Size,
  // This is only known if the feed fell back to spacing its top.
  spaced_top: Size = 0,
  // For proofs: each rank's seller as a number, and where that item went.
  sellers: ProofOnly<List<Int>>,
  positions: ProofOnly<List<Int>>,
}

// Moves each item to its position, and measures the result. `crowded` is the most crowded seller's
// queue, and `sellers` is for proofs. Its loop takes more instructions unless it's inlined.
internal inline fn carry_out<T: Any>(
  edit items: [T],
  take positions: List<u32>,
  achieved: Int,
  crowded: Queue,
  sellers: ProofOnly<List<Int>>,
  spaced_top: Size = 0,
) -> Outcome {
  proved require is_reordering(positions), positions.size == items.size
  proved require crowded.first < items.size <= max_items

  claim is_permutation(items, old items) and is_moved(items, old items, result.positions)
  claim result.positions == old positions and result.is_measured(crowded)
  claim result.achieved == achieved
    and result.sellers == sellers
    and result.spaced_top == spaced_top

  outcome = Outcome {
    achieved,
    tally: Tally.of(positions),
    crowded_position: positions[crowded.first],
    crowded_count: crowded.size,
    spaced_top,
    sellers,
    positions: proof_only(positions),
  }

  reorder.apply(edit items, positions)
  outcome
}

// For a feed that stays as it is.
internal fn Outcome.unmoved(
  achieved: Int,
  crowded: Queue,
  sellers: ProofOnly<List<Int>>,
) -> Outcome {
  proved require sellers.size <= max_items

  claim result.positions == range_list(0, sellers.size) and result.is_measured(crowded)
  claim result.achieved == achieved and result.sellers == sellers

  proof moves.nothing_moves(range_list(0, sellers.size), sellers.size)
  Outcome {
    achieved,
    tally: Tally {},
    crowded_position: crowded.first,
    crowded_count: crowded.size,
    sellers,
    positions: proof_only(range_list(0, sellers.size)),
  }
}

// Its numbers are true of its positions.
pub spec fn Outcome.is_measured(self, crowded: Queue) -> Bool {
  @tally.is_of(@positions, 0, @positions.size)
    and @crowded_count == crowded.size
    and if crowded.first < @positions.size { @crowded_position == @positions[crowded.first] }
}

// What both ways of spreading a feed promise.
pub spec fn Outcome.is_right(self, wanted: Int, fallback: Fallback) -> Bool {
  if @achieved != wanted and fallback is :top(depth) { return @spaces_only_top(wanted, depth) }
  @spaces_throughout(wanted)
}

pub spec fn Outcome.spaces_throughout(self, wanted: Int) -> Bool {
  is_reordering(@positions)
    and keeps_apart(@positions, @sellers, @achieved)
    and @tally.is_of(@positions, 0, @positions.size)
    and is_widest(@sellers, @achieved, wanted)
    and (if is_spaced(@sellers, wanted) { is_unmoved(@positions) })
    and (@achieved == 1 < wanted or is_best(@positions, @sellers, @achieved))
    and (@achieved == wanted or opens_with_best(@positions))
    and (@achieved == wanted or any first in 0..@sellers.size {
      is_most_crowded(@sellers, first, @crowded_count)
        and @positions[first] == @crowded_position
        and (@achieved > 1 or alternates(@positions, @sellers, @sellers[first], @crowded_count))
    })
}

pub spec fn Outcome.spaces_only_top(self, wanted: Int, depth: Int) -> Bool {
  is_reordering(@positions)
    and 1 <= @achieved < wanted
    and keeps_apart(@positions, @sellers, @achieved)
    and not keeps_apart(@positions, @sellers, @achieved + 1)
    and @tally.is_of(@positions, 0, @positions.size)
    and is_out_of_reach(@sellers, wanted)
    and not is_spaced(@sellers, wanted)
    and @spaced_top < @sellers.size
    and spaces_top(@positions, @sellers, wanted, @spaced_top)
    and (@spaced_top >= depth or is_top_out_of_reach(@sellers, wanted, @spaced_top + 1))
    and is_best_top(@positions, @sellers, wanted, min(depth, @spaced_top))
    and is_dead_end(@positions, @sellers, wanted, @spaced_top)
    and takes_turns(@positions, @sellers, @spaced_top)
    and any first in 0..@sellers.size {
      is_most_crowded(@sellers, first, @crowded_count) and @positions[first] == @crowded_position
    }
}
