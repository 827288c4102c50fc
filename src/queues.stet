// Each seller's items as a queue in ranked order, with all the queues threaded through one array.
// An item is known by its rank, which is its position in the feed before any reordering.

import ./proofs/rules { count_from, is_spaced, numbers_stand_for }

// Ranks are stored in 32 bits, and the largest such number marks the end of a queue.
pub const end_of_queue: u32 = 0xffff_ffff
pub const max_items = Int(end_of_queue)

pub data Queue { first: u32, size: u32 }

// This stands in where no seller is known to be crowded.
pub const no_queue = Queue { first: 0, size: 0 }

// The highest position that the queue can start at, if the first is kept for the best item.
pub fn Queue.start_below_best(self) -> Int { Int(@first != 0) }

pub data Queues {
  // For each rank, the rank of the same seller's next item.
  links: List<u32>,
  sellers: List<Queue>,
  // The least distance between two items from one seller, or none if no seller has two.
  closest: Int?,
  // For each rank, its seller's place in `sellers`.
  numbers: ProofOnly<List<u32>>,
}

// Each queue has all of its seller's items and no others, in ranked order.
pub spec fn Queues.is_threaded(self) -> Bool {
  @links.size == @numbers.size
    and @sellers.size <= @numbers.size <= max_items
    and @sellers.sum(queue => queue.size) == @numbers.size
    and (every rank in 0..@numbers.size {
      @numbers[rank] < @sellers.size
        and @links[rank] == next_from(@numbers, @numbers[rank], rank + 1)
    })
    and every number in 0..@sellers.size {
      @sellers[number].first == next_from(@numbers, number, 0)
        and @sellers[number].first < @numbers.size
        and @sellers[number].size == count_from(@numbers, number, 0) >= 1
    }
}

pub spec fn Queues.counts(self) -> [Int] { @sellers.map(queue => Int(queue.size)) }

pub spec fn Queues.are_complete(self, item_count: Int) -> Bool {
  @is_threaded() and @links.size == item_count and @knows_closest()
}

// The seller's first item from this rank on.
pub spec fn next_from(sellers: [Int], seller: Int, rank: Int) -> Int {
  require rank >= 0, sellers.size <= max_items
  decreases sellers.size - rank

  claim result == end_of_queue or (rank <= result < sellers.size and sellers[result] == seller)
  claim every skipped in rank..min(result, sellers.size) { sellers[skipped] != seller }
  claim count_from(sellers, seller, result) == count_from(sellers, seller, rank)

  if rank >= sellers.size { return end_of_queue }
  if sellers[rank] == seller { rank } else { next_from(sellers, seller, rank + 1) }
}

pub fn Queues.of<T: Any, K: Key + Copy>(items: [T], seller_of: fn(T) -> K) -> Queues {
  require items.size <= max_items

  claim result.are_complete(items.size)
  claim numbers_stand_for(result.numbers, items.map(seller_of))

  // Numbering the sellers is a pass of its own so that one lookup needn't wait for the last.
  var numbers = Map<K, ()>(), entries = List.filled(items.size, u32(0))
  spec var firsts = List<Int>()
  for rank, item in items {
    invariant entries.size == items.size, firsts.size == numbers.size <= rank
    invariant every number in 0..firsts.size {
      0 <= firsts[number] < rank and entries[firsts[number]] == number
    }

    invariant every above in 0..rank { numbers.key_at(entries[above]) == seller_of(items[above]) }

    entries[rank] = u32(numbers.position_or_insert(seller_of(item), ()))
    spec firsts = if firsts.size < numbers.size { firsts + [rank] } else { firsts }
  }

  thread(entries, numbers.size)
}

// How many items ahead a seller's queue is fetched into the cache.
const lookahead = 32

// Replaces the seller's number in each item's entry with its link.
fn thread(take entries: List<u32>, seller_count: Size) -> Queues {
  proved require entries.size <= max_items, every number in entries { number < seller_count }
  proved require seller_count <= entries.size,
    every number in 0..seller_count { entries.has(u32(number)) }

  claim result.numbers == old entries and result.is_threaded() and result.knows_closest()

  spec numbers = entries
  size = entries.size
  var sellers = List.filled(seller_count, Queue { first: end_of_queue, size: 0 })
  var closest = size

  // Going backward puts each item at the front of its queue, so the links are written in sequence.
  for rank in reverse 0..size {
    invariant sellers.sum(queue => queue.size) == size - rank

    // Each entry that's done links to its seller's next item.
    invariant every below in rank..size {
      entries[below] == next_from(numbers, numbers[below], below + 1)
    }

    invariant every number in 0..seller_count {
      sellers[number].first == next_from(numbers, number, rank)
        and sellers[number].size == count_from(numbers, number, rank)
    }

    invariant every below in rank..size {
      entries[below] == end_of_queue or entries[below] - below >= closest
    }

    invariant closest == size or (closest < size and not is_spaced(numbers, closest + 1))

    if rank >= lookahead { sellers.prefetch(entries[rank - lookahead]) }
    edit queue = sellers[entries[rank]]
    if queue.size > 0 { closest = min(closest, Int(queue.first) - rank) }
    entries[rank] = replace(edit queue.first, u32(rank))
    queue.size += 1
  }

  Queues {
    links: entries,
    sellers,
    closest: if closest < size { closest } else { none },
    numbers: proof_only(numbers),
  }
}

pub spec fn Queues.knows_closest(self) -> Bool {
  match @closest {
    some(closest) => is_spaced(@numbers, closest) and not is_spaced(@numbers, closest + 1)
    none => is_spaced(@numbers, @numbers.size)
  }
}

// Whether the ranking already keeps each seller's items this far apart.
pub fn Queues.are_spaced(self, distance: Int) -> Bool {
  claim if @knows_closest() { result == is_spaced(@numbers, distance) }

  closest = @closest else return true
  closest >= distance
}
