// The order for a feed where one seller has so many items that some of them have to be neighbors,
// given that the best item stays first. Every order meets the widest distance there, which is 1, so
// that alone would leave the worst feeds as they are.

import ./queues { Queue, max_items, next_from }
import ./proofs/counting { counts_down }
import ./proofs/rules {
  alternates, count_from, is_most_crowded, is_reordering, keeps_apart, opens_with_best,
}

// Returns the new position of each rank. The crowded seller's items alternate with the others, and
// its surplus goes to the bottom. Whichever has the best item goes first. `sellers` is for proofs.
internal fn positions(
  take links: List<u32>,
  crowded: Queue,
  sellers: ProofOnly<List<Int>>,
) -> List<u32> {
  require links.size < 2 * Int(crowded.size)
  proved require sellers.size == links.size <= max_items
    and is_most_crowded(sellers, crowded.first, crowded.size)
  proved require is_threaded(links, sellers, sellers[crowded.first])

  claim is_reordering(result) and keeps_apart(result, sellers, 1) and opens_with_best(result)
  claim alternates(result, sellers, sellers[crowded.first], crowded.size)

  spec (seller, size) = (sellers[crowded.first], sellers.size)
  other_count = links.size - crowded.size
  start = crowded.start_below_best()
  prove start == Int(sellers[0] != seller)
  var next_crowded = crowded.first, crowded_above = 0
  for rank, edit entry in links {
    invariant next_crowded == next_from(sellers, seller, rank)
    invariant crowded_above == crowded.size - count_from(sellers, seller, rank)
    invariant every above in 0..rank { links[above] == alternating(sellers, seller, above) }

    if rank == next_crowded {
      others_above = min(start + crowded_above, other_count)
      next_crowded = replace(edit entry, u32(crowded_above + others_above))
      crowded_above += 1
    } else {
      entry = u32(2 * (rank - crowded_above) + 1 - start)
    }
  }

  prove every later in 0..size {
    every rank in 0..later {
      links[rank] != links[later]
        and ((sellers[rank] == seller) != (sellers[later] == seller) or links[rank] < links[later])
    }
  } by {
    counts_down(sellers, seller, rank + 1, later)
  }

  prove every rank in 0..size {
    links[rank] < size
      and (sellers[rank] != seller)
        == (links[rank] % 2 == 1 - start and links[rank] < 2 * other_count)
  }

  links
}

// Each of this seller's items links to its next one.
pub spec fn is_threaded(links: [Int], sellers: [Int], seller: Int) -> Bool {
  links.size == sellers.size <= max_items and every rank in 0..links.size {
    if sellers[rank] == seller { links[rank] == next_from(sellers, seller, rank + 1) }
  }
}

spec fn alternating(sellers: [Int], crowded: Int, rank: Int) -> Int {
  require 0 <= rank < sellers.size

  most = count_from(sellers, crowded, 0)
  above = most - count_from(sellers, crowded, rank)
  start = Int(sellers[0] != crowded)
  if sellers[rank] == crowded {
    above + min(start + above, sellers.size - most)
  } else {
    2 * (rank - above) + 1 - start
  }
}
