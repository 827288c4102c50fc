// Reorders a ranked feed in place so that items from one seller stay apart, and disturbs the
// ranking only where the spacing requires it.

pub module

part src/proofs/spread

import ./src/counting
import ./src/narrow
import ./src/outcome { Outcome }
import ./src/passing
import ./src/queues
import ./src/reorder
import ./src/rules {
  alternates, count_from, count_of_seller, is_best, is_first_of_most, is_most_crowded, is_moved,
  is_out_of_reach, is_reordering, is_spaced, keeps_apart, keeps_order, numbers_stand_for, spaces,
}
import ./src/wide

// Positions are stored in 32 bits, which halves the memory that a call needs for each item.
pub const max_items: Int = queues.max_items

// The difference between two positions. Neighbors are at distance 1, so every feed meets that, and
// a distance of 3 leaves two other items in between.
pub type Distance = Int where it >= 1

pub data Report { spacing: Spacing, movement: Movement }
pub type Spacing = met | short(Shortfall)
pub type Movement = reorder.Movement

// No order could meet the wanted distance.
pub data Shortfall {
  wanted: Distance,
  // The least distance that's now between two items from one seller. No order has a wider one.
  achieved: Distance,
  // The seller with the most items is the cause. This is where its first item is now.
  crowded_position: Size,
  // How many items that seller has.
  crowded_count: Size,
}

// Reorders items, which are ranked best first, so that any two from one seller are at least
// min_distance apart. Each position, from the top, gets the best item that leaves that possible.
// If the sellers' counts rule it out, the widest distance that they allow is used and reported.
// If even a distance of 2 is impossible, the crowded seller alternates with the rest from the top.
//
// seller_of is called once for each item, before anything moves.
pub fn by_seller<T, K: Key + Copy>(
  edit items: [T],
  min_distance: Distance,
  seller_of: fn(T) -> K,
) -> Report {
  require items.size <= max_items

  spec ranked = (old items).map(seller_of)

  // No item is lost or repeated.
  claim is_permutation(items, old items)

  // Each seller's items keep their order, no item is passed over needlessly, and the report says
  // how far the items really moved.
  claim any positions: List<Int> {
    is_reordering(positions)
      and is_moved(items, old items, positions)
      and keeps_order(positions, ranked)
      and is_chosen(positions, ranked, items.map(seller_of), min_distance, result.spacing)
      and result.movement.measures(positions, items.size)
  }

  // The feed has the spacing that's reported, and falls short only if every order would.
  claim match result.spacing {
    :met => is_spaced(items.map(seller_of), min_distance)
    :short(shortfall) => shortfall.wanted == min_distance
      and shortfall.achieved < min_distance
      and is_spaced(items.map(seller_of), shortfall.achieved)
      and is_out_of_reach(ranked, shortfall.achieved + 1)
  }

  claim if result.spacing is :short(shortfall) {
    is_first_of_most(
      items.map(seller_of),
      ranked,
      shortfall.crowded_position,
      shortfall.crowded_count,
    )
  }

  // A feed that already meets the spacing is unchanged.
  claim if is_spaced(ranked, min_distance) {
    identical(items, old items) and result == Report { spacing: :met, movement: Movement {} }
  }

  claim never panics
  claim terminates

  outcome = if narrow.can_spread(items.size, min_distance) {
    narrow.spread(edit items, min_distance, narrow.promotion_budget(items.size), seller_of)
  } else {
    wide.spread(edit items, min_distance, seller_of)
  }

  proof keeps_promises(outcome, min_distance, ranked, items.map(seller_of))
  Outcome { achieved, movement, crowded_position, crowded_count, .. } = outcome
  if achieved == min_distance { return Report { spacing: :met, movement } }

  shortfall = Shortfall { wanted: min_distance, achieved, crowded_position, crowded_count }
  Report { spacing: :short(shortfall), movement }
}

// Which order a feed gets. `ranked` has its sellers before the items moved, and `sellers`
// afterward.
spec fn is_chosen<K: Exact + Equal>(
  positions: [Int],
  ranked: [K],
  sellers: [K],
  wanted: Int,
  spacing: Spacing,
) -> Bool {
  :short(shortfall) = spacing else return is_best(positions, ranked, wanted)
  if shortfall.achieved > 1 { return is_best(positions, ranked, shortfall.achieved) }

  shortfall.crowded_position < sellers.size
    and alternates(positions, ranked, sellers[shortfall.crowded_position], shortfall.crowded_count)
}
