// Decides what a feed gets if it can't meet the wanted distance. Each path then finds the order.

import ./crowding { Crowding, limits_of }
import ./proofs/rules { is_out_of_reach, is_spaced, is_widest }

// What the caller prefers: the widest distance throughout that keeps the best item first, or the
// wanted one down to a depth.
pub type Fallback = widest | top(Size)

// What to give one feed: a distance throughout, the order in majority.stet, or the wanted distance
// down to a depth.
pub type Aim = throughout(Int) | alternating | top(Size)

// A feed that can meet the wanted distance gets it, whatever the fallback. `sellers` is for proofs.
internal fn Fallback.aim(
  self,
  crowding: Crowding,
  wanted: Int,
  sellers: ProofOnly<List<Int>>,
) -> Aim {
  proved require crowding.describes(sellers), wanted >= 1

  claim match result {
    :throughout(distance) => is_widest(sellers, distance, wanted)
      and crowding.has_room(distance)
      and (distance == wanted
        or (self is :widest and distance > 1 and crowding.has_room_below_best(distance)))
    :alternating => self is :widest
      and wanted > 1
      and is_widest(sellers, 1, wanted)
      and sellers.size < 2 * crowding.longest.size
    :top(depth) => self == :top(depth)
      and is_out_of_reach<Int>(sellers, wanted)
      and not is_spaced(sellers, wanted)
  }

  proof limits_of(crowding, sellers, wanted)
  distance = crowding.widest_distance(wanted)
  if distance == wanted { return :throughout(wanted) }

  // No order that opens with the best item meets the next distance up.
  proof limits_of(crowding, sellers, distance + 1)
  match self {
    :widest => if distance > 1 { :throughout(distance) } else { :alternating }
    :top(depth) => :top(depth)
  }
}
