// Spreads feeds of ten million items that end with a bulk seller's, and can't meet the distance.
// Checks every position and the report of both calls, and prints the times.

import spread { Movement, Report, Shortfall }

const size = 10_000_000

data Item { seller: Int, rank: Int }

type Problem = wrong_order | wrong_report

// The first `others` items each have a seller of their own, and the rest are the bulk seller's.
fn bulk_feed(others: Int) -> List<Item> {
  List.filled_by(size, rank => Item { seller: min(rank, others), rank })
}

// is_bulk says which positions the bulk seller should get. Its items and the others' should both be
// in ranked order.
fn check_order(feed: [Item], others: Int, is_bulk: fn(Int) -> Bool) {
  var next_other = 0, next_bulk = others
  for position, item in feed {
    edit next = if is_bulk(position) { next_bulk } else { next_other }
    if item.rank != next { fail Problem.wrong_order }
    next += 1
  }
}

fn check_whole(shortfall: Shortfall, movement: Movement, is_bulk: fn(Int) -> Bool) {
  others = size - shortfall.crowded_count
  var feed = bulk_feed(others)
  start = Clock.monotonic()
  report = spread.by_seller(edit feed, shortfall.wanted, item => item.seller)
  time = Clock.monotonic() - start
  Console.print("distance {shortfall.achieved} of {shortfall.wanted}: {time.ms()} ms")

  check_order(feed, others, is_bulk)
  if report != Report { spacing: :short(shortfall), movement } { fail Problem.wrong_report }
}

// The bulk seller should also get every position from the last of the spaced top on.
fn check_top(depth: spread.Depth, spaced_top: Int, is_bulk: fn(Int) -> Bool) {
  (others, distance) = (7_000_000, 8)
  var feed = bulk_feed(others)
  start = Clock.monotonic()
  report = spread.top_by_seller(edit feed, distance, depth, item => item.seller)
  Console.print("depth {depth.with_commas()}: {(Clock.monotonic() - start).ms()} ms")

  check_order(feed, others, position => position >= spaced_top - 1 or is_bulk(position))
  :short(shortfall) = report.spacing else fail Problem.wrong_report
  is_right = report.spaced_top == spaced_top
    and (shortfall.wanted, shortfall.achieved, shortfall.crowded_count)
      == (distance, 1, size - others)
    and feed[shortfall.crowded_position].rank == others
    and (report.movement == Movement {}) == feed.map(item => item.rank).is_sorted()
  if not is_right { fail Problem.wrong_report }
}

fn main() {
  // Each feed goes down both paths.
  for wanted in [6, 17] {
    check_whole(
      Shortfall { wanted, achieved: 1, crowded_position: 1, crowded_count: 6_000_000 },
      Movement {
        items_moved: 7_999_998,
        total_distance: 15_999_996_000_000,
        furthest_up: 3_999_999,
        furthest_down: 3_999_999,
      },
      position => position % 2 == 1 or position >= 8_000_000,
    )

    // With the first position, this seller's items could be 3 apart.
    check_whole(
      Shortfall { wanted, achieved: 2, crowded_position: 3_333_333, crowded_count: 3_333_334 },
      Movement {
        items_moved: 6_666_666,
        total_distance: 3_333_333 * 3_333_334,
        furthest_up: 3_333_333,
        furthest_down: 3_333_333,
      },
      position => position % 2 == 1 and position >= 3_333_333,
    )
  }

  check_top(100, 7_000_001, _ => false)
  check_top(10_000_000, 8_000_001, position => position % 8 == 0)
}
