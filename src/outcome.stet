import ./tally { Tally }
import ./proofs/rules {
  alternates, is_best, is_best_top, is_dead_end, spaces_top, takes_turns, is_most_crowded,
  is_reordering, is_out_of_reach, is_spaced, is_top_out_of_reach, is_unmoved, is_widest,
  keeps_apart, opens_with_best,
}

// What a feed gets if no order meets the wanted distance: the widest distance throughout that keeps
// its best item first, or the wanted one down to a depth.
pub type Fallback = widest | top(Size)

// What became of a feed. The crowded seller is only known if the wanted distance wasn't achieved.
pub data Outcome {
  achieved: Int,
  tally: Tally = Tally {},
  crowded_position: Size = 0,
  crowded_count: Size = 0,
  // This is only known if the feed fell back to spacing its top.
  spaced_top: Size = 0,
  // For proofs: each rank's seller as a number, and where that item went.
  sellers: ProofOnly<List<Int>>,
  positions: ProofOnly<List<Int>>,
}

// What both ways of spreading a feed promise.
pub spec fn Outcome.is_right(self, wanted: Int, fallback: Fallback) -> Bool {
  if @achieved != wanted and fallback is :top(depth) { return @spaces_only_top(wanted, depth) }
  @spaces_throughout(wanted)
}

pub spec fn Outcome.spaces_throughout(self, wanted: Int) -> Bool {
  is_reordering(@positions)
    and keeps_apart(@positions, @sellers, @achieved)
    and @tally.is_of(@positions, 0, @positions.size)
    and is_widest(@sellers, @achieved, wanted)
    and (if is_spaced(@sellers, wanted) { is_unmoved(@positions) })
    and (@achieved == 1 < wanted or is_best(@positions, @sellers, @achieved))
    and (@achieved == wanted or opens_with_best(@positions))
    and (@achieved == wanted or any first in 0..@sellers.size {
      is_most_crowded(@sellers, first, @crowded_count)
        and @positions[first] == @crowded_position
        and (@achieved > 1 or alternates(@positions, @sellers, @sellers[first], @crowded_count))
    })
}

pub spec fn Outcome.spaces_only_top(self, wanted: Int, depth: Int) -> Bool {
  is_reordering(@positions)
    and 1 <= @achieved < wanted
    and keeps_apart(@positions, @sellers, @achieved)
    and not keeps_apart(@positions, @sellers, @achieved + 1)
    and @tally.is_of(@positions, 0, @positions.size)
    and is_out_of_reach(@sellers, wanted)
    and not is_spaced(@sellers, wanted)
    and @spaced_top < @sellers.size
    and spaces_top(@positions, @sellers, wanted, @spaced_top)
    and (@spaced_top >= depth or is_top_out_of_reach(@sellers, wanted, @spaced_top + 1))
    and is_best_top(@positions, @sellers, wanted, min(depth, @spaced_top))
    and is_dead_end(@positions, @sellers, wanted, @spaced_top)
    and takes_turns(@positions, @sellers, @spaced_top)
    and any first in 0..@sellers.size {
      is_most_crowded(@sellers, first, @crowded_count) and @positions[first] == @crowded_position
    }
}
