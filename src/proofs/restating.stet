// What's ruled out for a spaced top stays so whatever the sellers are called, and at any wider
// distance. It's all proof, and none of it runs.

import ./rules {
  agree_above, has_waited_longer, is_best_top, is_reordering, is_ruled_out, is_top_out_of_reach,
  keeps_order, numbers_stand_for, spaces_top, takes_turns,
}

pub proof fn top_is_the_same<K: Exact + Equal>(
  positions: [Int],
  numbers: [Int],
  distance: Int,
  sellers: [K],
  wanted: Int,
  goal: Int,
  top: Int,
) {
  require numbers_stand_for(numbers, sellers), distance <= wanted
  require is_best_top(positions, numbers, distance, goal), takes_turns(positions, numbers, top)

  claim is_best_top(positions, sellers, wanted, goal), takes_turns(positions, sellers, top)
  claim if is_top_out_of_reach(numbers, distance, top + 1) {
    is_top_out_of_reach(sellers, wanted, top + 1)
  }

  unfold is_best_top(positions, numbers, distance, goal)
  prove every rank in 0..positions.size {
    every better in 0..rank {
      is_ruled_out(positions, sellers, wanted, goal, better, positions[rank])
    }
  } by {
    still_ruled_out(positions, numbers, distance, sellers, wanted, goal, better, positions[rank])
  }

  prove every rank in 0..sellers.size {
    every other in 0..sellers.size {
      if has_waited_longer(positions, numbers, rank, other) {
        has_waited_longer(positions, sellers, rank, other)
      }
    }
  }
}

proof fn still_ruled_out<K: Exact + Equal>(
  positions: [Int],
  numbers: [Int],
  distance: Int,
  sellers: [K],
  wanted: Int,
  goal: Int,
  rank: Int,
  position: Int,
) {
  require numbers_stand_for(numbers, sellers), distance <= wanted
  require is_ruled_out(positions, numbers, distance, goal, rank, position)

  claim is_ruled_out(positions, sellers, wanted, goal, rank, position)
}

pub proof fn top_ends_above(positions: List<u32>, sellers: [Int], distance: Int, end: Int) {
  require is_reordering(positions),
    is_top_out_of_reach(sellers, distance, end),
    positions.size < 1 << 32

  claim not spaces_top(positions, sellers, distance, end)
}
