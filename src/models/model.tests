// The specification by brute force, which shares nothing with the package. A feed has one byte for
// each item, which is its seller, and an order lists ranks from the top of the feed down.

// Of all the orders that meet the spacing and keep each seller's items in order, the one with the
// best first item, then the best second item, and so on.
pub fn best_order(feed: [u8], distance: Int) -> List<Int>? {
  var order = List<Int>()
  if complete(edit order, feed, distance) { order } else { none }
}

fn complete(edit order: List<Int>, feed: [u8], distance: Int) -> Bool {
  if order.size == feed.size { return true }

  for rank, seller in feed {
    is_next = order.count(placed => feed[placed] == seller) == feed[..rank].count(s => s == seller)
    is_too_close = order.last_items(distance - 1).any(placed => feed[placed] == seller)
    if not is_next or is_too_close { continue }

    order.push(rank)
    if complete(edit order, feed, distance) { return true }
    _ = order.pop()
  }

  false
}

// The plain model: the same order, for feeds that are too long to search. It tries each seller's
// next item, best first, and keeps the first after which the feed can still be finished.
pub fn plain_order(feed: [u8], distance: Int) -> List<Int>? {
  ranks = List.filled_by(feed.size, rank => rank)
  queues = ranks.group_by(rank => feed[rank]).values()
  var sellers = queues.map(queue => Progress { left: queue.size, free_at: 0 }), order = List<Int>()
  for position in 0..feed.size {
    var choices = List<(Int, Int)>()
    for number, queue in queues {
      if queue.get(queue.size - sellers[number].left) is some(rank) { choices.push((rank, number)) }
    }

    choices.sort()
    (rank, number) =
      try choices.first_where(choice => { can_finish(sellers, choice.1, position, distance) })

    sellers[number] = Progress { left: sellers[number].left - 1, free_at: position + distance }
    order.push(rank)
  }

  order
}

data Progress { left: Int, free_at: Int }

// Places the chosen seller at start, and from then on the free seller that has the most items left,
// which is the textbook way to schedule tasks with a cooldown.
fn can_finish(take sellers: List<Progress>, chosen: Int, start: Int, distance: Int) -> Bool {
  var number = chosen
  for position in start..start + sellers.sum(seller => seller.left) {
    if sellers[number].left == 0 or sellers[number].free_at > position { return false }
    sellers[number] = Progress { left: sellers[number].left - 1, free_at: position + distance }
    fullest = sellers.find_max_by(seller => (seller.free_at <= position + 1, seller.left))
    number = fullest else panic("the chosen seller is one")
  }

  true
}

test "the plain model agrees with the search" {
  distance = each(1..=7)
  for feed in all_feeds(7) {
    expect plain_order(feed, distance) == best_order(feed, distance)
  }
}

// The order and the distance that a whole feed gets. The best order at a distance opens with the
// best item if any does.
pub fn spread(feed: [u8], wanted: Int) -> (List<Int>, Int) {
  if best_order(feed, wanted) is some(order) { return (order, wanted) }

  for distance in reverse 2..wanted {
    if best_order(feed, distance) is some(order) and order[0] == 0 { return (order, distance) }
  }

  (alternated(feed), 1)
}

// The order for a feed that one seller has most of. The best item stays first.
fn alternated(feed: [u8]) -> List<Int> {
  var crowded = List<Int>(), others = List<Int>(), order = List<Int>()
  for rank, seller in feed {
    if 2 * feed.count(s => s == seller) > feed.size {
      crowded.push(rank)
    } else {
      others.push(rank)
    }
  }

  if others.first() == 0 { order.push(others.remove(0)) }
  for turn, rank in crowded {
    order.push(rank)
    if others.get(turn) is some(other) { order.push(other) }
  }

  order
}

// Every feed of this size, apart from those that only rename another's sellers.
pub fn all_feeds(size: Size) -> List<List<u8>> {
  if size == 0 { return [[]] }

  all_feeds(size - 1).flat_map(feed => {
    List.filled_by(Set.of(feed).size + 1, seller => feed + [u8(seller)])
  })
}

// The 7th Bell number counts the ways to group 7 things.
expect all_feeds(7).size == 877

expect best_order("aab", 2) == [0, 2, 1]
expect best_order("baa", 2) == [1, 0, 2]
expect best_order("aab", 3) is none

// The position of each rank in an order.
pub fn positions_in(order: [Int]) -> List<u32> {
  var positions = List.filled(order.size, u32(0))
  for position, rank in order { positions[rank] = u32(position) }
  positions
}
