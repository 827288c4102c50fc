// Each seller's items as a queue in ranked order, with all the queues threaded through one array.
// An item is known by its rank, which is its position in the feed before any reordering.

// Ranks are stored in 32 bits, and the largest such number marks the end of a queue.
pub const end_of_queue: u32 = 0xffff_ffff
pub const max_items = Int(end_of_queue)

pub data Queue { first: u32, size: u32 }

pub data Queues {
  // For each rank, the rank of the same seller's next item.
  links: List<u32>,
  sellers: List<Queue>,
  // The least distance between two items from one seller, or none if no seller has two.
  closest: Int?,
}

pub fn Queues.of<T: Any, K: Key + Copy>(items: [T], seller_of: fn(T) -> K) -> Queues {
  require items.size <= max_items

  var links = List.filled(items.size, end_of_queue)
  var sellers = Map<K, Queue>()
  var closest = items.size

  // Going backward puts each item at the front of its queue, so the links are written in sequence.
  for rank, item in reverse items {
    edit queue = sellers.get_or_insert(seller_of(item), Queue { first: end_of_queue, size: 0 })
    if queue.size > 0 { closest = min(closest, Int(queue.first) - rank) }
    links[rank] = queue.first
    queue.first = u32(rank)
    queue.size += 1
  }

  Queues {
    links,
    sellers: sellers.values(),
    closest: if closest < items.size { closest } else { none },
  }
}

// Whether the ranking already keeps each seller's items this far apart.
pub fn Queues.are_spaced(self, distance: Int) -> Bool {
  closest = @closest else return true
  closest >= distance
}
