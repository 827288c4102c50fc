// Spreads a feed to any distance, by counting and queuing every seller's items.

import ../crowding { Crowding, single_items_are_spaced }
import ../fallback { Fallback }
import ../majority
import ../outcome { Outcome, carry_out }
import ../queues as seller_queues { Queue, Queues, no_queue }
import ./schedule { Placement }
import ./supply
import ../proofs/passing
import ../proofs/restating
import ../proofs/rules {
  count_from, is_best, is_most_crowded, is_moved, is_out_of_reach, is_spaced, numbers_stand_for,
  opens_with_best, spaces,
}
import ./proofs/choosing

pub fn spread<T: Any, K: Key + Copy>(
  edit items: [T],
  wanted: Int,
  fallback: Fallback,
  seller_of: fn(T) -> K,
) -> Outcome {
  require items.size <= seller_queues.max_items, wanted >= 1

  claim is_permutation(items, old items)
  claim is_moved(items, old items, result.positions) and result.is_right(wanted, fallback)
  claim numbers_stand_for(result.sellers, (old items).map(seller_of))
  claim never panics
  claim terminates

  spread_queued(edit items, wanted, fallback, QueuedFeed.of(items, seller_of))
}

// How the narrow path hands a feed over. The claim is on a type because a `proved require` on a
// `pub` function would have every program that adds the package prove its claims again.
pub type QueuedFeed { pub readonly queues: Queues }
  claim @queues.are_complete(@queues.links.size)

pub fn QueuedFeed.of<T: Any, K: Key + Copy>(items: [T], seller_of: fn(T) -> K) -> QueuedFeed {
  require items.size <= seller_queues.max_items

  claim numbers_stand_for(result.queues.numbers, items.map(seller_of))

  QueuedFeed { queues: Queues.of(items, seller_of) }
}

pub fn spread_queued<T: Any>(
  edit items: [T],
  wanted: Int,
  fallback: Fallback,
  take feed: QueuedFeed,
) -> Outcome {
  require feed.queues.links.size == items.size, wanted >= 1

  claim is_permutation(items, old items)
  claim is_moved(items, old items, result.positions) and result.is_right(wanted, fallback)
  claim result.sellers == (old feed).queues.numbers

  QueuedFeed { queues } = take feed
  sellers: ProofOnly<List<Int>> = proof_only(queues.numbers)
  crowding = Crowding.of(queues) else return Outcome.unmoved(wanted, no_queue, sellers)
  match fallback.aim(crowding, wanted, sellers) {
    :throughout(distance) => spread_throughout(edit items, distance, queues, crowding)
    :alternating => {
      positions = majority.positions(take queues.links, crowding.longest, sellers)
      carry_out(edit items, positions, 1, crowding.longest, sellers)
    }
    :top(depth) => spread_top(edit items, wanted, depth, queues, crowding.longest)
  }
}

fn spread_throughout<T: Any>(
  edit items: [T],
  distance: Int,
  take queues: Queues,
  crowding: Crowding,
) -> Outcome {
  proved require queues.are_complete(items.size), distance >= 1
  proved require crowding.describes(queues.numbers), crowding.sums_up(queues)
  proved require crowding.has_room(distance)

  claim is_permutation(items, old items) and is_moved(items, old items, result.positions)
  claim result.sellers == (old queues).numbers and result.is_measured(crowding.longest)
  claim result.achieved == distance and result.spaces_throughout(distance)
  claim if crowding.has_room_below_best(distance) { opens_with_best(result.positions) }

  sellers: ProofOnly<List<Int>> = proof_only(queues.numbers)
  if queues.are_spaced(distance) {
    proof passing.fair_is_best(range_list(0, items.size), sellers, distance)
    return Outcome.unmoved(distance, crowding.longest, sellers)
  }

  proof single_items_are_spaced(crowding, sellers, distance)
  proof room_means_rounds_fit(queues, crowding, distance)
  proof if crowding.has_room_below_best(distance) { room_spares_best(queues, crowding, distance) }
  positions = schedule.place(queues, distance, items.size).positions
  proof choosing.whole_top_is_best(positions, sellers, distance)
  carry_out(edit items, positions, distance, crowding.longest, sellers)
}

fn spread_top<T: Any>(
  edit items: [T],
  wanted: Int,
  depth: Size,
  take queues: Queues,
  crowded: Queue,
) -> Outcome {
  proved require queues.are_complete(items.size), wanted >= 1
  proved require is_most_crowded(queues.numbers, crowded.first, crowded.size)
  proved require is_out_of_reach<Int>(queues.numbers, wanted), not is_spaced(queues.numbers, wanted)

  claim is_permutation(items, old items)
  claim is_moved(items, old items, result.positions) and result.spaces_only_top(wanted, depth)
  claim result.sellers == (old queues).numbers

  sellers: ProofOnly<List<Int>> = proof_only(queues.numbers)

  // No two items can be the feed's length apart, so any wider distance asks the same of them.
  distance = min(wanted, items.size)
  goal = supply.longest_top(queues, distance, depth)
  Placement { positions, spaced_top, achieved } = schedule.place(queues, distance, goal)
  prove goal == min(depth, spaced_top) by {
    if goal < min(depth, items.size) {
      restating.top_ends_above(positions, sellers, distance, goal + 1)
    }
  }

  proof restating.top_is_the_same(positions, sellers, distance, sellers, wanted, goal, spaced_top)
  prove not spaces(positions, sellers, wanted)
  carry_out(edit items, positions, achieved, crowded, sellers, spaced_top)
}

proof fn room_means_rounds_fit(queues: Queues, crowding: Crowding, distance: Int) {
  require queues.is_threaded()
  require crowding.sums_up(queues), crowding.has_room(distance), crowding.tied >= 1, distance >= 1

  claim supply.can_fill(queues.counts(), distance, queues.links.size)

  spec rounds = queues.links.size.ceil_div(distance)
  prove crowding.longest.size <= rounds
}

// Either the best item's seller is due from the start, or the due sellers don't fill the top round.
proof fn room_spares_best(queues: Queues, crowding: Crowding, distance: Int) {
  require queues.is_threaded(), crowding.describes(queues.numbers), crowding.sums_up(queues)
  require crowding.has_room_below_best(distance), distance >= 1

  spec rounds = queues.links.size.ceil_div(distance)
  claim supply.can_spare(
    queues.counts(),
    count_from(queues.numbers, queues.numbers[0], 0),
    distance,
    rounds,
  )
}
