// Spaces the top of a feed of ten million items, whose last three million are from one seller.
// Checks every position, and prints the times.

import spread

const size = 10_000_000
const others = 7_000_000
const distance = 8

data Item { seller: Int, rank: Int }

type Problem = wrong_order | wrong_report

// Above the last position of the spaced top, is_bulk says which ones the bulk seller should get.
fn check(depth: spread.Depth, spaced_top: Int, is_bulk: fn(Int) -> Bool) {
  var feed = List.filled_by(size, rank => Item { seller: min(rank, others), rank })
  start = Clock.monotonic()
  report = spread.top_by_seller(edit feed, distance, depth, item => item.seller)
  Console.print("depth {depth.with_commas()}: {(Clock.monotonic() - start).ms()} ms")

  var next_other = 0, next_bulk = others
  for position, item in feed {
    edit next = if position >= spaced_top - 1 or is_bulk(position) { next_bulk } else { next_other }
    if item.rank != next { fail Problem.wrong_order }
    next += 1
  }

  :short(shortfall) = report.spacing else fail Problem.wrong_report
  is_right = report.spaced_top == spaced_top
    and (shortfall.wanted, shortfall.achieved, shortfall.crowded_count)
      == (distance, 1, size - others)
    and feed[shortfall.crowded_position].rank == others
    and (report.movement == spread.Movement {}) == feed.map(item => item.rank).is_sorted()
  if not is_right { fail Problem.wrong_report }
}

fn main() {
  check(100, 7_000_001, _ => false)
  check(10_000_000, 8_000_001, position => position % distance == 0)
}
