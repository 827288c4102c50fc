// The words that the claims use. An item is known by its rank, so `sellers[rank]` is its seller and
// `positions[rank]` is where it goes. Below by_seller, the proofs give each seller a number.

// Two items have the same number exactly if they have the same seller.
pub spec fn numbers_stand_for<K: Exact + Equal>(numbers: [Int], sellers: [K]) -> Bool {
  numbers.size == sellers.size and every a in 0..sellers.size {
    every b in 0..sellers.size { (numbers[a] == numbers[b]) == (sellers[a] == sellers[b]) }
  }
}

// How many items a seller has, from this rank on.
pub spec fn count_from(sellers: [Int], seller: Int, rank: Int) -> Int {
  require rank >= 0
  decreases sellers.size - rank

  claim 0 <= result <= max(sellers.size - rank, 0)

  if rank >= sellers.size { return 0 }
  Int(sellers[rank] == seller) + count_from(sellers, seller, rank + 1)
}

// How many items a seller has, from this one of them on.
pub spec fn left_from(sellers: [Int], rank: Int) -> Int {
  if 0 <= rank < sellers.size { count_from(sellers, sellers[rank], rank) } else { 0 }
}

// No two items from one seller are closer than `distance`.
pub spec fn is_spaced<K: Exact + Equal>(sellers: [K], distance: Int) -> Bool {
  every later in 0..sellers.size {
    every earlier in 0..later {
      if sellers[earlier] == sellers[later] { later - earlier >= distance }
    }
  }
}

// Each item gets a position of its own, inside the feed.
pub spec fn is_reordering(positions: [Int]) -> Bool {
  are_distinct(positions)
    and every rank in 0..positions.size { 0 <= positions[rank] < positions.size }
}

pub spec fn are_distinct(positions: [Int]) -> Bool {
  every later in 0..positions.size {
    every rank in 0..later { positions[rank] != positions[later] }
  }
}

// Each item of `ranked` is now at its position in `items`.
pub spec fn is_moved<T: Exact>(items: [T], ranked: [T], positions: [Int]) -> Bool {
  items.size == ranked.size and positions.size == ranked.size and every rank in 0..ranked.size {
    0 <= positions[rank] < items.size and identical(items[positions[rank]], ranked[rank])
  }
}

// At these positions, no two items from one seller are closer than `distance`.
pub spec fn spaces<K: Exact + Equal>(positions: [Int], sellers: [K], distance: Int) -> Bool {
  positions.size == sellers.size and every later in 0..sellers.size {
    every earlier in 0..later {
      if sellers[earlier] == sellers[later] {
        (positions[later] - positions[earlier]).abs() >= distance
      }
    }
  }
}

// No order at all meets this distance, even one that changes the order of a seller's items.
pub spec fn is_out_of_reach<K: Exact + Equal>(sellers: [K], distance: Int) -> Bool {
  opaque

  every positions: List<u32> {
    not (is_reordering(positions) and spaces(positions, sellers, distance))
  }
}

pub spec fn opens_with_best(positions: [Int]) -> Bool { positions.size > 0 and positions[0] == 0 }

// The same as is_out_of_reach, for the orders that open with the best item.
pub spec fn is_out_of_reach_below_best<K: Exact + Equal>(sellers: [K], distance: Int) -> Bool {
  opaque

  every positions: List<u32> {
    not (is_reordering(positions)
      and opens_with_best(positions)
      and spaces(positions, sellers, distance))
  }
}

// The item with rank `first` is the best of all whose sellers have the most items, which is `most`.
pub spec fn is_most_crowded(sellers: [Int], first: Int, most: Int) -> Bool {
  0 <= first < sellers.size
    and count_from(sellers, sellers[first], 0) == most
    and every rank in 0..sellers.size {
      count_from(sellers, sellers[rank], 0) + Int(rank < first) <= most
    }
}

// Each seller's items keep their ranked order.
pub spec fn keeps_order<K: Exact + Equal>(positions: [Int], sellers: [K]) -> Bool {
  positions.size == sellers.size and every later in 0..sellers.size {
    every earlier in 0..later {
      if sellers[earlier] == sellers[later] { positions[earlier] < positions[later] }
    }
  }
}

// Each seller's items keep their ranked order, and are at least `distance` apart.
pub spec fn keeps_apart(positions: [Int], sellers: [Int], distance: Int) -> Bool {
  positions.size == sellers.size and every later in 0..sellers.size {
    every earlier in 0..later {
      if sellers[earlier] == sellers[later] { positions[earlier] + distance <= positions[later] }
    }
  }
}

pub spec fn is_unmoved(positions: [Int]) -> Bool {
  every rank in 0..positions.size { positions[rank] == rank }
}

// The distance is the wanted one. Or else no order meets that, and the next one up is too wide with
// the best item first.
pub spec fn is_widest(sellers: [Int], distance: Int, wanted: Int) -> Bool {
  1 <= distance <= wanted
    and (distance == wanted
      or (is_out_of_reach(sellers, wanted)
        and not is_spaced(sellers, wanted)
        and is_out_of_reach_below_best(sellers, distance + 1)))
}

// The item at `position` is its seller's first, and that seller has the most items, which is
// `most`. Any other that has as many came after it in the ranking.
pub spec fn is_first_of_most<K: Exact + Equal>(
  sellers: [K],
  ranked: [K],
  position: Int,
  most: Int,
) -> Bool {
  if not (0 <= position < sellers.size) { return false }

  crowded = sellers[position]
  (every above in 0..position { sellers[above] != crowded })
    and count_of_seller(ranked, crowded) == most
    and every rank in 0..ranked.size {
      count = count_of_seller(ranked, ranked[rank])
      count < most or (count == most and any above in 0..rank + 1 { ranked[above] == crowded })
    }
}

pub spec fn count_of_seller<K: Exact + Equal>(sellers: [K], seller: K) -> Int {
  sellers.count(each => each == seller)
}

// No position could have had a better item. That is, no other order that keeps the rules is the
// same down to some position, and has a better item there.
pub spec fn is_best<K: Exact + Equal>(positions: [Int], sellers: [K], distance: Int) -> Bool {
  opaque

  every other: List<u32> {
    if is_reordering(other) and keeps_order(other, sellers) and spaces(other, sellers, distance) {
      not beats(other, positions)
    }
  }
}

pub spec fn beats(other: [Int], positions: [Int]) -> Bool {
  other.size == positions.size and any rank in 0..positions.size {
    any better in 0..rank {
      other[better] == positions[rank] and agree_above(other, positions, positions[rank])
    }
  }
}

pub spec fn agree_above(a: [Int], b: [Int], end: Int) -> Bool {
  a.size == b.size
    and every rank in 0..a.size { a[rank] == b[rank] or min(a[rank], b[rank]) >= end }
}

// The other items take every second position in ranked order, and the crowded seller's take the
// rest. They start at the top if the best item is one of them, and otherwise just below it.
pub spec fn alternates<K: Exact + Equal>(
  positions: [Int],
  sellers: [K],
  crowded: K,
  most: Int,
) -> Bool {
  positions.size == sellers.size and every rank in 0..sellers.size {
    is_between = positions[rank] % 2 == Int(sellers[0] == crowded)
      and positions[rank] < 2 * (sellers.size - most)
    is_between == (sellers[rank] != crowded) and every above in 0..rank {
      sellers[above] == crowded or not is_between or positions[above] < positions[rank]
    }
  }
}

// Above position `end`, no two items from one seller are closer than `distance`.
pub spec fn spaces_top<K: Exact + Equal>(
  positions: [Int],
  sellers: [K],
  distance: Int,
  end: Int,
) -> Bool {
  positions.size == sellers.size and every later in 0..sellers.size {
    every earlier in 0..later {
      if sellers[earlier] == sellers[later]
          and positions[earlier] < end
          and positions[later] < end {
        (positions[later] - positions[earlier]).abs() >= distance
      }
    }
  }
}

// No order at all is spaced down to `end`, even one that changes the order of a seller's items.
pub spec fn is_top_out_of_reach<K: Exact + Equal>(sellers: [K], distance: Int, end: Int) -> Bool {
  opaque

  every positions: List<u32> {
    not (is_reordering(positions) and spaces_top(positions, sellers, distance, end))
  }
}

// No position could have had a better item, without ending the spaced top there or above the goal.
pub spec fn is_best_top<K: Exact + Equal>(
  positions: [Int],
  sellers: [K],
  distance: Int,
  goal: Int,
) -> Bool {
  opaque

  every rank in 0..positions.size {
    every better in 0..rank {
      is_ruled_out(positions, sellers, distance, goal, better, positions[rank])
    }
  }
}

// No order that's the same above this position can have this item there, keep each seller's order,
// and be spaced through both the position and the goal.
pub spec fn is_ruled_out<K: Exact + Equal>(
  positions: [Int],
  sellers: [K],
  distance: Int,
  goal: Int,
  rank: Int,
  position: Int,
) -> Bool {
  opaque

  0 <= rank < positions.size and every other: List<u32> {
    not (is_reordering(other)
      and agree_above(other, positions, position)
      and other[rank] == position
      and keeps_order(other, sellers)
      and spaces_top(other, sellers, distance, max(goal, position + 1)))
  }
}

// No item is allowed at this position, since every seller with items left has one too close above.
pub spec fn is_dead_end<K: Exact + Equal>(
  positions: [Int],
  sellers: [K],
  distance: Int,
  position: Int,
) -> Bool {
  positions.size == sellers.size and every rank in 0..sellers.size {
    positions[rank] < position or any above in 0..rank {
      sellers[above] == sellers[rank] and position - distance < positions[above] < position
    }
  }
}

// From `start` on, each position goes to the remaining seller whose previous item is furthest up.
pub spec fn takes_turns<K: Exact + Equal>(positions: [Int], sellers: [K], start: Int) -> Bool {
  positions.size == sellers.size and every rank in 0..sellers.size {
    every other in 0..sellers.size {
      if start <= positions[rank] < positions[other] {
        has_waited_longer(positions, sellers, rank, other)
      }
    }
  }
}

// When this item is placed, its seller hasn't appeared since the other item's seller did.
pub spec fn has_waited_longer<K: Exact + Equal>(
  positions: [Int],
  sellers: [K],
  rank: Int,
  other: Int,
) -> Bool {
  opaque

  require 0 <= rank < sellers.size, 0 <= other < sellers.size == positions.size

  any last in 0..sellers.size {
    sellers[last] == sellers[other] and positions[last] < positions[rank] and every own in 0..rank {
      if sellers[own] == sellers[rank] { positions[own] <= positions[last] }
    }
  }
}

// A slip in one of these words could let a claim pass on any feed, so each is shown a wrong answer.
pub proof fn wrong_answers_are_refused() {
  spec aab = [0, 0, 1]
  claim not is_reordering([0, 0, 1]) and not is_reordering([0, 1, 3])
  claim not is_moved([7, 8], [7, 8], [1, 0])
  claim not keeps_order([2, 0, 1], aab)
  claim not is_spaced([0, 1, 0], 3) and is_spaced([0, 1, 0], 2)
  claim not is_out_of_reach(aab, 2)
  claim not is_best([0, 2, 1], [0, 1, 2], 2)
  claim not alternates([0, 1, 2, 3], [0, 0, 0, 1], 0, 3)
    and not alternates([0, 2, 4, 5, 3, 1], [0, 0, 0, 0, 1, 2], 0, 4)
  claim not is_first_of_most([0, 1, 0], aab, 2, 2) and not is_first_of_most([0, 1, 0], aab, 1, 1)
  claim not is_first_of_most([0, 1, 0, 1], [0, 0, 1, 1], 1, 2)
}

pub proof fn wrong_openings_are_refused() {
  spec (aab, abbb) = ([0, 0, 1], [0, 1, 1, 1])
  claim not opens_with_best([1, 0, 2]) and not is_out_of_reach_below_best(aab, 2)
  claim not alternates([1, 0, 2, 3], abbb, 1, 3) and alternates([0, 1, 2, 3], abbb, 1, 3)

  spec aba: List<u32> = [0, 2, 1]
  prove is_reordering(aba) and opens_with_best(aba) and spaces(aba, aab, 2)
}

pub proof fn wrong_tops_are_refused() {
  spec (aab, abb) = ([0, 0, 1], [0, 1, 1])
  claim not spaces_top([0, 1, 2], abb, 2, 3) and spaces_top([0, 1, 2], abb, 2, 2)
  claim not is_top_out_of_reach(aab, 3, 2)
  claim not is_best_top([1, 0, 2], abb, 3, 2) and not is_best_top([1, 0, 2], abb, 3, 0)
  claim not is_dead_end([0, 1, 2], aab, 3, 1) and not is_dead_end([0, 2, 1], aab, 2, 2)
  claim not takes_turns([0, 1, 2, 3], [0, 1, 1, 0], 2)

  spec aba: List<u32> = [0, 2, 1]
  prove is_reordering(aba) and spaces_top(aba, aab, 3, 2)
}
