// How long a spaced top the sellers' counts allow. A seller fits at most one item in a round of
// `distance` positions, so the top ends in the first round that the sellers can't fill.

import ./queues { Queue }

// How many items the sellers have for this many rounds.
internal fn for_rounds(sellers: [Queue], rounds: Int) -> Int {
  sellers.sum(queue => min(Int(queue.size), rounds))
}

// The length of the longest spaced top that any order has, up to the wanted one.
internal fn longest_top(sellers: [Queue], distance: Int, wanted: Size) -> Int {
  require distance >= 1

  // Each round has no more sellers than the last, so the rounds that they can fill come first.
  var full = 0, last = wanted.ceil_div(distance)
  while last - full > 1 {
    rounds = (full + last) / 2
    if for_rounds(sellers, rounds) >= rounds * distance { full = rounds } else { last = rounds }
  }

  min(wanted, for_rounds(sellers, last))
}
