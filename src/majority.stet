// The order for a feed where one seller has so many items that some of them have to be neighbors.
// Every order meets the widest distance there, which is 1, so that alone would leave the worst
// feeds as they are.

import ./queues { Queue }

// Returns the new position of each rank. The crowded seller's items alternate with the others from
// the top of the feed, and its surplus goes to the bottom.
pub fn positions(take links: List<u32>, crowded: Queue) -> List<u32> {
  require links.size < 2 * Int(crowded.size)

  other_count = links.size - crowded.size
  var next_crowded = crowded.first, crowded_above = 0
  for rank, edit entry in links {
    if rank == next_crowded {
      next_crowded = replace(edit entry, u32(crowded_above + min(crowded_above, other_count)))
      crowded_above += 1
    } else {
      entry = u32(2 * (rank - crowded_above) + 1)
    }
  }

  links
}
