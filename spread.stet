// Reorders a ranked feed in place so that items from one seller stay apart, and disturbs the
// ranking only where the spacing requires it.

pub module

import ./src/crowding { Crowding }
import ./src/majority
import ./src/queues as seller_queues { Queues }
import ./src/reorder
import ./src/schedule

// Positions are stored in 32 bits, which halves the memory that a call needs for each item.
pub const max_items: Int = seller_queues.max_items

// The difference between two positions. Neighbors are at distance 1, so every feed meets that, and
// a distance of 3 leaves two other items in between.
pub type Distance = Int where it >= 1

pub data Report { spacing: Spacing, movement: Movement }
pub type Spacing = met | short(Shortfall)
pub type Movement = reorder.Movement

// No order could meet the wanted distance.
pub data Shortfall {
  wanted: Distance,
  // The least distance that's now between two items from one seller. No order has a wider one.
  achieved: Distance,
  // The seller with the most items is the cause. This is where its first item is now.
  crowded_position: Size,
  // How many items that seller has.
  crowded_count: Size,
}

// Reorders items, which are ranked best first, so that any two from one seller are at least
// min_distance apart. Each position, from the top, gets the best item that leaves that possible.
// If the sellers' counts rule it out, the widest distance that they allow is used and reported.
// If even a distance of 2 is impossible, the crowded seller alternates with the rest from the top.
//
// seller_of is called once for each item, before anything moves.
pub fn by_seller<T, K: Key + Copy>(
  edit items: [T],
  min_distance: Distance,
  seller_of: fn(T) -> K,
) -> Report {
  require items.size <= max_items

  claim is_permutation(items, old items)

  queues = Queues.of(items, seller_of)
  crowding = Crowding.of(queues) else return Report { spacing: :met, movement: Movement {} }
  achieved = crowding.widest_distance(min_distance)
  has_majority = achieved == 1 and min_distance > 1

  var movement = Movement {}, crowded_position = crowding.longest.first
  if has_majority or not queues.are_spaced(achieved) {
    positions = if has_majority {
      majority.positions(take queues.links, crowding.longest)
    } else {
      schedule.positions(queues, achieved)
    }

    movement = Movement.of(positions)
    crowded_position = positions[crowded_position]
    reorder.apply(edit items, positions)
  }

  if achieved == min_distance { return Report { spacing: :met, movement } }

  crowded_count = crowding.longest.size
  shortfall = Shortfall { wanted: min_distance, achieved, crowded_position, crowded_count }
  Report { spacing: :short(shortfall), movement }
}
