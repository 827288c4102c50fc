// How long a spaced top the sellers' counts allow. A seller fits at most one item in a round of
// `distance` positions, so the top ends in the first round that the sellers can't fill.

import ../queues { Queues }
import ../proofs/rules { is_reordering, is_top_out_of_reach, spaces_top }
import ./proofs/stretch as stretches { Stretch }

// How many items sellers with these counts have for this many rounds.
pub spec fn of(counts: [Int], rounds: Int) -> Int { counts.sum(count => min(count, rounds)) }

// There are enough items for a top of this length, and for the full rounds below its first.
pub spec fn can_fill(counts: [Int], distance: Int, length: Int) -> Bool {
  require distance >= 1

  rounds = length.ceil_div(distance)
  of(counts, rounds) >= length
    and (rounds == 0 or of(counts, rounds - 1) >= (rounds - 1) * distance)
}

// The top round can have an item from a seller with this many, and still leave enough for the rest.
pub spec fn can_spare(counts: [Int], count: Int, distance: Int, rounds: Int) -> Bool {
  count >= rounds or of(counts, rounds - 1) > (rounds - 1) * distance
}

internal fn for_rounds(queues: Queues, rounds: Size) -> Int {
  proved require queues.is_threaded()

  claim result == of(queues.counts(), rounds), 0 <= result <= queues.links.size

  proof sum_le(queues.sellers, queue => min(Int(queue.size), rounds), queue => queue.size)
  queues.sellers.sum(queue => min(Int(queue.size), rounds))
}

// The length of the longest spaced top that any order has, up to the wanted one.
internal fn longest_top(queues: Queues, distance: Int, wanted: Size) -> Size {
  require distance >= 1
  proved require queues.is_threaded()

  claim result <= min(wanted, queues.links.size) and can_fill(queues.counts(), distance, result)
  claim result == min(wanted, queues.links.size)
    or is_top_out_of_reach<Int>(queues.numbers, distance, result + 1)

  // Each round has no more sellers than the last, so the rounds that they can fill come first.
  var full = 0, last = wanted.ceil_div(distance)
  while last - full > 1 {
    invariant 0 <= full <= last <= wanted.ceil_div(distance), full < last or wanted == 0

    // The top has at least `full` whole rounds, and ends within `last` rounds.
    invariant of(queues.counts(), full) >= full * distance
    invariant min(wanted - 1, of(queues.counts(), last)) < last * distance
    decreases last - full

    rounds = (full + last) / 2
    if for_rounds(queues, rounds) >= rounds * distance { full = rounds } else { last = rounds }
  }

  length = min(wanted, for_rounds(queues, last))
  proof one_round_less(queues.counts(), last)
  proof fewer_rounds_are_full(queues.counts(), full, distance)
  prove length.ceil_div(distance) == if length == full * distance { full } else { last }
  prove if length < min(wanted, queues.links.size) {
    is_top_out_of_reach<Int>(queues.numbers, distance, length + 1)
  } by {
    shortage_rules_out(queues, distance, last, length + 1)
  }

  length
}

pub proof fn one_round_less(counts: [Int], rounds: Int) {
  require every count in counts { count >= 0 }

  spec in_every_round = counts.count(count => count >= rounds)
  claim of(counts, rounds) == of(counts, rounds - 1) + in_every_round
  claim rounds < 1 or of(counts, rounds - 1) >= (rounds - 1) * in_every_round

  if counts.size > 0 { one_round_less(counts[..counts.size - 1], rounds) }
}

pub proof fn fewer_rounds_are_full(counts: [Int], rounds: Int, distance: Int) {
  require of(counts, rounds) >= rounds * distance, every count in counts { count >= 0 }

  claim rounds < 1 or of(counts, rounds - 1) >= (rounds - 1) * distance

  one_round_less(counts, rounds)
}

proof fn shortage_rules_out(queues: Queues, distance: Int, rounds: Int, length: Int) {
  require queues.is_threaded(), distance >= 1, rounds >= 0, 0 <= length <= queues.links.size
  require of(queues.counts(), rounds) < length <= rounds * distance

  claim is_top_out_of_reach<Int>(queues.numbers, distance, length)

  spec limits = queues.counts().map(count => min(count, rounds))
  prove every positions: List<u32> {
    not (is_reordering(positions) and spaces_top(positions, queues.numbers, distance, length))
  } by {
    spec top = Stretch { sellers: queues.numbers, positions, start: 0, end: length }
    prove every seller in 0..limits.size { top.count(seller, 0) <= limits[seller] } by {
      stretches.has_one_for_each_round(top, distance, rounds, seller)
    }

    stretches.is_within_limits(top, limits)
  }
}
