// Spreads a feed to any distance, by counting and queuing every seller's items.

import ./crowding { Crowding }
import ./majority
import ./outcome { Outcome }
import ./queues as seller_queues { Queues }
import ./reorder { Movement }
import ./schedule

pub fn spread<T, K: Key + Copy>(edit items: [T], wanted: Int, seller_of: fn(T) -> K) -> Outcome {
  require items.size <= seller_queues.max_items, wanted >= 1

  claim is_permutation(items, old items)

  queues = Queues.of(items, seller_of)
  crowding = Crowding.of(queues) else return Outcome { achieved: wanted }
  achieved = crowding.widest_distance(wanted)
  has_majority = achieved == 1 and wanted > 1

  var movement = Movement {}, crowded_position = crowding.longest.first
  if has_majority or not queues.are_spaced(achieved) {
    positions = if has_majority {
      majority.positions(take queues.links, crowding.longest, proof_only(queues.numbers))
    } else {
      schedule.positions(queues, achieved)
    }

    movement = Movement.of(positions)
    crowded_position = positions[crowded_position]
    reorder.apply(edit items, positions)
  }

  Outcome { achieved, movement, crowded_position, crowded_count: crowding.longest.size }
}
