// Reorders a ranked feed in place so that items from one seller stay apart, and disturbs the
// ranking only where the spacing requires it.

pub module

part src/proofs/spread

import ./src/fallback { Fallback }
import ./src/narrow/narrow
import ./src/outcome { Outcome }
import ./src/queues
import ./src/tally { Tally }
import ./src/wide/wide
import ./src/proofs/counting
import ./src/proofs/moves { moves_of }
import ./src/proofs/restating
import ./src/proofs/rules {
  alternates, count_from, count_of_seller, is_best, is_best_top, is_dead_end, is_first_of_most,
  is_most_crowded, is_moved, is_out_of_reach, is_out_of_reach_below_best, is_reordering, is_spaced,
  is_top_out_of_reach, is_unmoved, keeps_apart, keeps_order, numbers_stand_for, opens_with_best,
  spaces, spaces_top, takes_turns,
}

// Positions are stored in 32 bits, which halves the memory that a call needs for each item.
pub const max_items: Int = queues.max_items

// The difference between two positions. Neighbors are at distance 1, so every feed meets that, and
// a distance of 3 leaves two other items in between.
pub type Distance = Int where it >= 1

// How many positions at the top of a feed matter most. It may exceed the feed's length.
pub type Depth = Int where it >= 0

// A report's types have to be declared here. One that's only an alias of a private module's type
// can't be passed on to another language, and moving one would break a caller that saves reports.

pub data Report { spacing: Spacing, movement: Movement }
pub type Spacing = met | short(Shortfall)

pub data TopReport {
  spacing: Spacing,
  movement: Movement,
  // The length of the feed's longest opening stretch that meets the wanted distance. It may be more
  // or less than the depth.
  spaced_top: Size,
}

// No order could meet the wanted distance.
pub data Shortfall {
  wanted: Distance,
  // The least distance that's now between two items from one seller. After by_seller, no order that
  // opens with the best item has a wider one.
  achieved: Distance,
  // The seller with the most items is the cause. This is where its first item is now.
  crowded_position: Size,
  // How many items that seller has.
  crowded_count: Size,
}

// Distances are in positions, and up is toward the top of the feed.
pub data Movement {
  items_moved: Int = 0,
  total_distance: Int = 0,
  furthest_up: Int = 0,
  furthest_down: Int = 0,
}

// Reorders items, which are ranked best first, so that any two from one seller are at least
// min_distance apart. Each position, from the top, gets the best item that leaves that possible.
// If the sellers' counts rule it out, the best item stays first, and the widest distance that's
// possible with it there is used and reported. If that's 1, the crowded seller alternates with the
// rest. So the best item only moves if that's the one way to meet min_distance.
//
// seller_of is called once for each item, before anything moves.
pub fn by_seller<T: Any, K: Key + Copy>(
  edit items: [T],
  min_distance: Distance,
  seller_of: fn(T) -> K,
) -> Report {
  require items.size <= max_items

  spec ranked = (old items).map(seller_of)

  // No item is lost or repeated.
  claim is_permutation(items, old items)

  // Each seller's items keep their order, no item is passed over needlessly, and the report says
  // how far the items really moved.
  claim any positions: List<Int> {
    is_reordering(positions)
      and is_moved(items, old items, positions)
      and keeps_order(positions, ranked)
      and is_chosen(positions, ranked, items.map(seller_of), min_distance, result.spacing)
      and result.movement.measures(positions, items.size)
  }

  // The feed has the spacing that's reported, and falls short only if every order would.
  claim match result.spacing {
    :met => is_spaced(items.map(seller_of), min_distance)
    :short(shortfall) => shortfall.wanted == min_distance
      and shortfall.achieved < min_distance
      and is_spaced(items.map(seller_of), shortfall.achieved)
      and is_out_of_reach(ranked, min_distance)
      and is_out_of_reach_below_best(ranked, shortfall.achieved + 1)
  }

  // A feed that falls short never costs the best item its place.
  claim if result.spacing is :short(_) { items.size > 0 and identical(items[0], (old items)[0]) }

  claim if result.spacing is :short(shortfall) {
    is_first_of_most(
      items.map(seller_of),
      ranked,
      shortfall.crowded_position,
      shortfall.crowded_count,
    )
  }

  // A feed that already meets the spacing is unchanged.
  claim if is_spaced(ranked, min_distance) {
    identical(items, old items) and result == Report { spacing: :met, movement: Movement {} }
  }

  claim never panics
  claim terminates

  outcome = spread_items(edit items, min_distance, :widest, seller_of)
  proof keeps_promises(outcome, min_distance, ranked, items.map(seller_of))
  Report { spacing: spacing_of(outcome, min_distance), movement: movement_of(outcome) }
}

// Gives the same order as by_seller if the whole feed can meet min_distance. If it can't, the full
// distance is kept through the first `depth` positions, or as far down as any order keeps it, and
// each of those gets the best item that leaves that possible. Below them nobody is promoted, and
// the spacing lasts until every remaining seller is too close. From there on they take turns.
//
// seller_of is called once for each item, before anything moves.
pub fn top_by_seller<T: Any, K: Key + Copy>(
  edit items: [T],
  min_distance: Distance,
  depth: Depth,
  seller_of: fn(T) -> K,
) -> TopReport {
  require items.size <= max_items

  spec ranked = (old items).map(seller_of)
  spec top = result.spaced_top

  // No item is lost or repeated.
  claim is_permutation(items, old items)

  // Each seller's items keep their order, each position gets the item that it should, and the
  // report says how far the items really moved.
  claim any positions: List<Int> {
    is_reordering(positions)
      and is_moved(items, old items, positions)
      and keeps_order(positions, ranked)
      and is_chosen_for_top(positions, ranked, min_distance, depth, top)
      and result.movement.measures(positions, items.size)
  }

  // The top is spaced, and it reaches the depth unless no order has a longer one.
  claim top <= items.size and is_spaced(items.map(seller_of)[..top], min_distance)
  claim top >= min(depth, items.size) or is_top_out_of_reach(ranked, min_distance, top + 1)

  // The reported top and distance are exact, and the feed falls short only if every order would.
  claim match result.spacing {
    :met => top == items.size
    :short(shortfall) => shortfall.wanted == min_distance
      and top < items.size
      and not is_spaced(items.map(seller_of)[..top + 1], min_distance)
      and is_spaced(items.map(seller_of), shortfall.achieved)
      and not is_spaced(items.map(seller_of), shortfall.achieved + 1)
      and is_out_of_reach(ranked, min_distance)
  }

  claim if result.spacing is :short(shortfall) {
    is_first_of_most(
      items.map(seller_of),
      ranked,
      shortfall.crowded_position,
      shortfall.crowded_count,
    )
  }

  // A feed that already meets the spacing is unchanged.
  claim if is_spaced(ranked, min_distance) {
    identical(items, old items) and result.spacing is :met and result.movement == Movement {}
  }

  claim never panics
  claim terminates

  depth_in_feed = min(depth, items.size)
  outcome = spread_items(edit items, min_distance, :top(depth_in_feed), seller_of)
  spacing = spacing_of(outcome, min_distance)
  spaced_top = if spacing is :met {
    proof keeps_promises(outcome, min_distance, ranked, items.map(seller_of))
    items.size
  } else {
    proof keeps_top_promises(outcome, min_distance, depth_in_feed, ranked, items.map(seller_of))
    outcome.spaced_top
  }

  TopReport { spacing, movement: movement_of(outcome), spaced_top }
}

fn spread_items<T: Any, K: Key + Copy>(
  edit items: [T],
  wanted: Distance,
  fallback: Fallback,
  seller_of: fn(T) -> K,
) -> Outcome {
  if narrow.can_spread(items.size, wanted) {
    narrow.spread(edit items, wanted, fallback, narrow.promotion_budget(items.size), seller_of)
  } else {
    wide.spread(edit items, wanted, fallback, seller_of)
  }
}

fn spacing_of(outcome: Outcome, wanted: Distance) -> Spacing {
  Outcome { achieved, crowded_position, crowded_count, .. } = outcome
  if achieved == wanted { return :met }

  :short(Shortfall { wanted, achieved, crowded_position, crowded_count })
}

fn movement_of(outcome: Outcome) -> Movement {
  spec positions = outcome.positions
  proved require is_reordering(positions), positions.size <= max_items
  proved require outcome.tally.is_of(positions, 0, positions.size)

  claim result.measures(positions, positions.size)
  claim if is_unmoved(positions) { result == Movement {} }

  proof moves_are_measured(positions, positions.size)
  proof moves.half_is_down(positions)
  proof moves.total_fits(positions, positions.size)
  proof if is_unmoved(positions) { moves.nothing_moves(positions, positions.size) }
  Tally { items_moved, total_down, furthest_up, furthest_down } = outcome.tally

  // A whole feed moves as far up as it does down.
  Movement { items_moved, total_distance: 2 * total_down, furthest_up, furthest_down }
}

// Whether this is how far the first `count` items move, on their way to these positions.
pub spec fn Movement.measures(self, positions: [Int], count: Int) -> Bool {
  0 <= count <= positions.size
    and @items_moved == range_list(0, count).count(rank => positions[rank] != rank)
    and @total_distance == range_list(0, count).sum(rank => (positions[rank] - rank).abs())
    and @furthest_up == largest_rise(positions, count)
    and @furthest_down == largest_drop(positions, count)
}

spec fn largest_rise(positions: [Int], count: Int) -> Int {
  require count <= positions.size

  if count <= 0 { return 0 }
  max(largest_rise(positions, count - 1), count - 1 - positions[count - 1])
}

spec fn largest_drop(positions: [Int], count: Int) -> Int {
  require count <= positions.size

  if count <= 0 { return 0 }
  max(largest_drop(positions, count - 1), positions[count - 1] - (count - 1))
}

// Which order a feed gets. `ranked` has its sellers before the items moved, and `sellers`
// afterward.
spec fn is_chosen<K: Exact + Equal>(
  positions: [Int],
  ranked: [K],
  sellers: [K],
  wanted: Int,
  spacing: Spacing,
) -> Bool {
  :short(shortfall) = spacing else return is_best(positions, ranked, wanted)
  if shortfall.achieved > 1 { return is_best(positions, ranked, shortfall.achieved) }

  shortfall.crowded_position < sellers.size
    and alternates(positions, ranked, sellers[shortfall.crowded_position], shortfall.crowded_count)
}

// The same for top_by_seller, where `top` is the length of the spaced top.
spec fn is_chosen_for_top<K: Exact + Equal>(
  positions: [Int],
  ranked: [K],
  wanted: Int,
  depth: Int,
  top: Int,
) -> Bool {
  if top == ranked.size { return is_best(positions, ranked, wanted) }

  is_best_top(positions, ranked, wanted, min(depth, top))
    and is_dead_end(positions, ranked, wanted, top)
    and takes_turns(positions, ranked, top)
}
