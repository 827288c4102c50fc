// Each seller's items as a queue in ranked order, with all the queues threaded through one array.
// An item is known by its rank, which is its position in the feed before any reordering.

// Ranks are stored in 32 bits, and the largest such number marks the end of a queue.
pub const end_of_queue: u32 = 0xffff_ffff
pub const max_items = Int(end_of_queue)

pub data Queue { first: u32, size: u32 }

pub data Queues {
  // For each rank, the rank of the same seller's next item.
  links: List<u32>,
  sellers: List<Queue>,
  // The least distance between two items from one seller, or none if no seller has two.
  closest: Int?,
}

pub fn Queues.of<T: Any, K: Key + Copy>(items: [T], seller_of: fn(T) -> K) -> Queues {
  require items.size <= max_items

  // Numbering the sellers is a pass of its own so that one lookup needn't wait for the last.
  var numbers = Map<K, ()>(), entries = List.filled(items.size, u32(0))
  for rank, item in items {
    entries[rank] = u32(numbers.position_or_insert(seller_of(item), ()))
  }

  thread(entries, numbers.size)
}

// How many items ahead a seller's queue is fetched into the cache.
const lookahead = 32

// Replaces the seller's number in each item's entry with its link.
fn thread(take entries: List<u32>, seller_count: Size) -> Queues {
  size = entries.size
  var sellers = List.filled(seller_count, Queue { first: end_of_queue, size: 0 })
  var closest = size

  // Going backward puts each item at the front of its queue, so the links are written in sequence.
  for rank in reverse 0..size {
    if rank >= lookahead { sellers.prefetch(entries[rank - lookahead]) }
    edit queue = sellers[entries[rank]]
    if queue.size > 0 { closest = min(closest, Int(queue.first) - rank) }
    entries[rank] = replace(edit queue.first, u32(rank))
    queue.size += 1
  }

  Queues { links: entries, sellers, closest: if closest < size { closest } else { none } }
}

// Whether the ranking already keeps each seller's items this far apart.
pub fn Queues.are_spaced(self, distance: Int) -> Bool {
  closest = @closest else return true
  closest >= distance
}
