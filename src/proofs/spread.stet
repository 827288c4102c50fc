// Restates an Outcome, whose sellers are numbers, in terms of the caller's own sellers.

part of spread

// `ranked` has the sellers before the items moved, and `sellers` has them afterward.
proof fn keeps_promises<K: Exact + Equal>(
  outcome: Outcome,
  wanted: Int,
  ranked: [K],
  sellers: [K],
) {
  spec positions = outcome.positions
  spec numbers = outcome.sellers

  require outcome.spaces_throughout(wanted),
    numbers_stand_for(numbers, ranked),
    is_moved(sellers, ranked, positions)

  claim keeps_order(positions, ranked) and is_spaced(sellers, outcome.achieved)
  claim is_spaced(ranked, wanted) == is_spaced(numbers, wanted)
  claim outcome.achieved == wanted
    or (is_out_of_reach(ranked, wanted)
      and is_out_of_reach_below_best(ranked, outcome.achieved + 1))
  claim outcome.achieved == wanted
    or is_first_of_most(sellers, ranked, outcome.crowded_position, outcome.crowded_count)
  claim if outcome.achieved == 1 < wanted {
    alternates(positions, ranked, sellers[outcome.crowded_position], outcome.crowded_count)
  } else {
    is_best(positions, ranked, outcome.achieved)
  }

  if not (outcome.achieved == 1 < wanted) {
    best_by_numbers(positions, numbers, ranked, outcome.achieved)
  }

  spec ranks = counting.inverse(positions)
  counting.every_position_is_filled(positions)
  prove every at in 0..sellers.size { sellers[at] == ranked[ranks[at]] }
  if outcome.achieved == wanted { return }

  unfold is_out_of_reach(numbers, wanted)
  prove every other: List<u32> { not (is_reordering(other) and spaces(other, ranked, wanted)) }

  spec wider = outcome.achieved + 1
  unfold is_out_of_reach_below_best(numbers, wider)
  prove every other: List<u32> {
    not (is_reordering(other) and opens_with_best(other) and spaces(other, ranked, wider))
  }

  prove every first in 0..numbers.size {
    if is_most_crowded(numbers, first, outcome.crowded_count) {
      is_first_of_most(sellers, ranked, positions[first], outcome.crowded_count)
    }
  } by {
    first_is_named(numbers, ranked, sellers, positions, first, outcome.crowded_count)
  }
}

proof fn keeps_top_promises<K: Exact + Equal>(
  outcome: Outcome,
  wanted: Int,
  depth: Int,
  ranked: [K],
  sellers: [K],
) {
  spec (positions, numbers, top) = (outcome.positions, outcome.sellers, outcome.spaced_top)

  require outcome.spaces_only_top(wanted, depth),
    numbers_stand_for(numbers, ranked),
    is_moved(sellers, ranked, positions)

  claim keeps_order(positions, ranked) and is_chosen_for_top(positions, ranked, wanted, depth, top)
  claim is_spaced(sellers[..top], wanted) and not is_spaced(sellers[..top + 1], wanted)
  claim is_spaced(sellers, outcome.achieved) and not is_spaced(sellers, outcome.achieved + 1)
  claim is_out_of_reach(ranked, wanted)
  claim top >= depth or is_top_out_of_reach(ranked, wanted, top + 1)
  claim is_first_of_most(sellers, ranked, outcome.crowded_position, outcome.crowded_count)

  restating.top_is_the_same(positions, numbers, wanted, ranked, wanted, min(depth, top), top)
  spec ranks = counting.inverse(positions)
  counting.every_position_is_filled(positions)
  prove every at in 0..sellers.size { sellers[at] == ranked[ranks[at]] }
  prove positions[ranks[top]] == top
  top_is_spaced(positions, ranked, sellers, wanted, top)

  unfold is_out_of_reach(numbers, wanted)
  prove every other: List<u32> { not (is_reordering(other) and spaces(other, ranked, wanted)) }

  prove every first in 0..numbers.size {
    if is_most_crowded(numbers, first, outcome.crowded_count) {
      is_first_of_most(sellers, ranked, positions[first], outcome.crowded_count)
    }
  } by {
    first_is_named(numbers, ranked, sellers, positions, first, outcome.crowded_count)
  }
}

proof fn top_is_spaced<K: Exact + Equal>(
  positions: [Int],
  ranked: [K],
  sellers: [K],
  distance: Int,
  top: Int,
) {
  require is_reordering(positions), is_moved(sellers, ranked, positions)
  require spaces_top(positions, ranked, distance, top), 0 <= top <= sellers.size

  claim is_spaced(sellers[..top], distance)

  spec ranks = counting.inverse(positions)
  counting.every_position_is_filled(positions)
  prove every later in 0..top {
    every earlier in 0..later {
      if sellers[earlier] == sellers[later] { later - earlier >= distance }
    }
  } by {
    prove ranked[ranks[earlier]] == ranked[ranks[later]]
  }
}

proof fn best_by_numbers<K: Exact + Equal>(
  positions: [Int],
  numbers: [Int],
  ranked: [K],
  distance: Int,
) {
  require numbers_stand_for(numbers, ranked), is_best(positions, numbers, distance)

  claim is_best(positions, ranked, distance)
}

proof fn first_is_named<K: Exact + Equal>(
  numbers: [Int],
  ranked: [K],
  sellers: [K],
  positions: [Int],
  first: Int,
  most: Int,
) {
  require numbers_stand_for(numbers, ranked),
    is_moved(sellers, ranked, positions),
    is_reordering(positions)
  require keeps_order(positions, ranked), is_most_crowded(numbers, first, most)

  claim is_first_of_most(sellers, ranked, positions[first], most)

  counting.every_position_is_filled(positions)
  prove every rank in 0..ranked.size {
    count_of_seller(ranked, ranked[rank]) == count_from(numbers, numbers[rank], 0)
  }
}

proof fn moves_are_measured(positions: [Int], count: Int) {
  require 0 <= count <= positions.size

  spec tallied = moves_of(positions, 0, count)
  claim tallied.moved == range_list(0, count).count(rank => positions[rank] != rank)
  claim tallied.up == largest_rise(positions, count)
  claim tallied.down == largest_drop(positions, count)

  if count > 0 { moves_are_measured(positions, count - 1) }
}
