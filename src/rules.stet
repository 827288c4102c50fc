// The words that the claims use. An item is known by its rank, so `sellers[rank]` is its seller and
// `positions[rank]` is where it goes.

// Each item gets a position of its own, inside the feed.
pub spec fn is_reordering(positions: [Int]) -> Bool {
  are_distinct(positions)
    and every rank in 0..positions.size { 0 <= positions[rank] < positions.size }
}

pub spec fn are_distinct(positions: [Int]) -> Bool {
  every later in 0..positions.size {
    every rank in 0..later { positions[rank] != positions[later] }
  }
}

// Each item of `ranked` is now at its position in `items`.
pub spec fn is_moved<T: Exact>(items: [T], ranked: [T], positions: [Int]) -> Bool {
  items.size == ranked.size and positions.size == ranked.size and every rank in 0..ranked.size {
    0 <= positions[rank] < items.size and identical(items[positions[rank]], ranked[rank])
  }
}
