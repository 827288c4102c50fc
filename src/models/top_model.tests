// The order that keeps a feed's top spaced, written straight from its rules. Feeds and orders are
// as in model.tests, and this too shares nothing with the package.

import ./model

pub fn best_order(feed: [u8], distance: Int, depth: Int) -> List<Int> {
  order_by(feed, distance, depth, start => longest_top(feed, distance, start))
}

// The plain model: the same order, for feeds that are too long to search.
pub fn plain_order(feed: [u8], distance: Int, depth: Int) -> List<Int> {
  order_by(feed, distance, depth, start => greedy_top(feed, distance, start))
}

// top_after gives the longest spaced top of any order that starts with some items.
fn order_by(feed: [u8], distance: Int, depth: Int, top_after: fn([Int]) -> Int) -> List<Int> {
  var order = List<Int>()
  longest = top_after(order)
  goal = if longest == feed.size { longest } else { min(depth, longest) }
  loop {
    choices = allowed(feed, distance, order)
    best = choices.first_where(rank => order.size >= goal or top_after(order + [rank]) >= goal)
    order.push(best else break)
  }

  while order.size < feed.size {
    next_items = allowed(feed, 1, order)
    next = next_items.min_by(rank => {
      order.find_last_where(placed => feed[placed] == feed[rank]) else panic("it would be allowed")
    })

    order.push(next else panic("an item is left"))
  }

  order
}

// The items that may come next, best first.
fn allowed(feed: [u8], distance: Int, order: [Int]) -> List<Int> {
  var barred = Set.of(order.last_items(distance - 1).map(rank => feed[rank])), ranks = List<Int>()
  for rank, seller in feed {
    if barred.has(seller) or order.has(rank) { continue }
    ranks.push(rank)
    barred.add(seller)
  }

  ranks
}

// Tries every way to go on from `start`.
pub fn longest_top(feed: [u8], distance: Int, start: [Int]) -> Int {
  var longest: Int = start.size
  for rank in allowed(feed, distance, start) {
    longest = max(longest, longest_top(feed, distance, start + [rank]))
    if longest == feed.size { break }
  }

  longest
}

// Always goes on with the free seller that has the most items left.
fn greedy_top(feed: [u8], distance: Int, start: [Int]) -> Int {
  var sellers = List.filled(Int(feed.max() else 0) + 1, Progress {})
  for seller in feed { sellers[seller].left += 1 }
  for position in 0..feed.size {
    number = if start.get(position) is some(rank) {
      Int(feed[rank])
    } else {
      sellers.find_max_by(seller => seller.on_offer(position, distance))
        else panic("there's a seller")
    }

    if sellers[number].on_offer(position, distance) == 0 { return position }
    sellers[number] = Progress { left: sellers[number].left - 1, previous: position }
  }

  feed.size
}

data Progress { left: Int = 0, previous: Int? = none }

fn Progress.on_offer(self, position: Int, distance: Int) -> Int {
  if @previous is some(above) and position - above < distance { 0 } else { @left }
}

test "the plain model of a spaced top agrees with the search" {
  (distance, depth) = (each(2..=5), each(0, 3, 5, 7))
  for feed in model.all_feeds(7) {
    expect plain_order(feed, distance, depth) == best_order(feed, distance, depth)
  }
}

test "a feed that can meet the distance gets the whole feed's best order" {
  (distance, depth) = (each(1..=4), each(0, 3))
  for feed in model.all_feeds(6) {
    order = model.best_order(feed, distance) else continue
    expect best_order(feed, distance, depth) == order
  }
}

fn best_letters(feed: Str, distance: Int, depth: Int) -> Text {
  best_order(feed, distance, depth).map(rank => feed.bytes[rank]).utf8_lossy()
}

test best_letters {
  "abcdzzz", 3, 1    => "zabzcdz"
  "abcdzzzz", 3, 5   => "abcdzzzz"
  "abcdzzzz", 3, 6   => "abzcdzzz"
  "abcdzzzz", 3, 100 => "zabzcdzz"
  "abyyyzzz", 4, 0   => "abyzyzyz"
  "abyyyzzz", 4, 6   => "yzabyzyz"
  "aaaabbbcc", 20, 5 => "abcabcaba"
}
