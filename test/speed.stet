// Checks that a feed of millions doesn't take much longer to spread than it took to rank. The limit
// is a multiple of a sort's time, so that it suits any machine.

import random
import spread

const size = 3_000_000
const sorts_allowed = 10

data TooSlow { distance: Int }

fn time_to_sort() -> Duration {
  var rng = random.new(1)
  var scores = List.filled_by(size, _ => rng.float())
  start = Clock.monotonic()
  scores.sort_by(score => -score)
  Clock.monotonic() - start
}

fn check_times(sellers: [Int], distance: spread.Distance, depth: spread.Depth, limit: Duration) {
  check_time(sellers, distance, limit, (edit feed) => {
    _ = spread.by_seller(edit feed, distance, seller => seller)
  })

  check_time(sellers, distance, limit, (edit feed) => {
    _ = spread.top_by_seller(edit feed, distance, depth, seller => seller)
  })
}

// Other work on the machine can only add time, so the best of three tries counts.
fn check_time(sellers: [Int], distance: Int, limit: Duration, call: fn(edit List<Int>)) {
  for _ in 0..3 {
    var feed = copy sellers
    start = Clock.monotonic()
    call(edit feed)
    time = Clock.monotonic() - start
    Console.print("distance {distance}: {time.ms()} ms, of {limit.ms()} allowed")
    if time <= limit { return }
  }

  fail TooSlow { distance }
}

// Below the top tenth, all the items come from 15 sellers, and each has to be promoted in turn.
fn bulk_at_bottom() -> List<Int> {
  var rng = random.new(1)
  List.filled_by(size, rank => if rank < size / 10 { -1 - rank } else { rng.below(15) })
}

// At a huge distance all these sellers take turns, until only one is left.
fn one_outlasts_many() -> List<Int> { List.filled_by(size, rank => min(rank / 3, size / 6)) }

// A few large sellers have about as many items as the distance allows. Those are mixed in one part
// of the feed, or of each of its waves, and every other item has a seller of its own.
fn drawn_feed(edit rng: random.Rng, distance: spread.Distance) -> List<Int> {
  large_sellers = distance - rng.below(1 + rng.below(distance))
  wave = if rng.chance(0.6) { size } else { size / (2 + rng.below(20)) }
  percent_full = if rng.chance(0.7) { 90 + rng.below(15) } else { 1 + rng.below(300) }
  bulk = min(wave * large_sellers * percent_full / (100 * distance), wave)
  bulk_start = if rng.chance(0.6) { wave - bulk } else { rng.below(wave - bulk + 1) }
  List.filled_by(size, rank => {
    if 0 <= rank % wave - bulk_start < bulk { rng.below(large_sellers) } else { -1 - rank }
  })
}

fn main() {
  limit = time_to_sort() * sorts_allowed
  check_times(bulk_at_bottom(), 16, size, limit)
  check_times(one_outlasts_many(), size / 3, size, limit)

  var rng = random.new(1)
  for distance in [2, 3, 5, 8, 9, 12, 14, 15, 16, 17, 100, 10_000] {
    for depth in [0, 100, size / 2, size] {
      check_times(drawn_feed(edit rng, distance), distance, depth, limit)
    }
  }
}
