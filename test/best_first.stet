// Spreads feeds of ten million items that end with a bulk seller's, and can't meet the distance.
// Checks every position and the whole report, and prints the times.

import spread { Movement, Report, Shortfall }

const size = 10_000_000

data Item { seller: Int, rank: Int }

type Problem = wrong_order | wrong_report

// Every other item has a seller of its own. is_bulk says which positions the bulk seller should
// get.
fn check(shortfall: Shortfall, movement: Movement, is_bulk: fn(Int) -> Bool) {
  others = size - shortfall.crowded_count
  var feed = List.filled_by(size, rank => Item { seller: min(rank, others), rank })
  start = Clock.monotonic()
  report = spread.by_seller(edit feed, shortfall.wanted, item => item.seller)
  time = Clock.monotonic() - start
  Console.print("distance {shortfall.achieved} of {shortfall.wanted}: {time.ms()} ms")

  var next_other = 0, next_bulk = others
  for position, item in feed {
    edit next = if is_bulk(position) { next_bulk } else { next_other }
    if item.rank != next { fail Problem.wrong_order }
    next += 1
  }

  if report != Report { spacing: :short(shortfall), movement } { fail Problem.wrong_report }
}

fn main() {
  // Each feed goes down both paths.
  for wanted in [6, 17] {
    check(
      Shortfall { wanted, achieved: 1, crowded_position: 1, crowded_count: 6_000_000 },
      Movement {
        items_moved: 7_999_998,
        total_distance: 15_999_996_000_000,
        furthest_up: 3_999_999,
        furthest_down: 3_999_999,
      },
      position => position % 2 == 1 or position >= 8_000_000,
    )

    // With the first position, this seller's items could be 3 apart.
    check(
      Shortfall { wanted, achieved: 2, crowded_position: 3_333_333, crowded_count: 3_333_334 },
      Movement {
        items_moved: 6_666_666,
        total_distance: 3_333_333 * 3_333_334,
        furthest_up: 3_333_333,
        furthest_down: 3_333_333,
      },
      position => position % 2 == 1 and position >= 3_333_333,
    )
  }
}
