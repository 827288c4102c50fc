// Checks that a feed of millions doesn't take much longer to spread than it took to rank. The limit
// is a multiple of a sort's time, so that it suits any machine.

import random
import spread

const size = 3_000_000
const sorts_allowed = 10

data TooSlow { distance: Int }

fn time_to_sort() -> Duration {
  var rng = random.new(1)
  var scores = List.filled_by(size, _ => rng.float())
  start = Clock.monotonic()
  scores.sort_by(score => -score)
  Clock.monotonic() - start
}

fn time_to_spread(take sellers: List<Int>, distance: spread.Distance) -> Duration {
  start = Clock.monotonic()
  _ = spread.by_seller(edit sellers, distance, seller => seller)
  Clock.monotonic() - start
}

// Other work on the machine can only add time, so the best of three tries counts.
fn check_time(sellers: [Int], distance: spread.Distance, limit: Duration) {
  for _ in 0..3 {
    time = time_to_spread(copy sellers, distance)
    Console.print("distance {distance}: {time.ms()} ms, of {limit.ms()} allowed")
    if time <= limit { return }
  }

  fail TooSlow { distance }
}

// Below the top tenth, all the items come from 15 sellers, and each has to be promoted in turn.
fn bulk_at_bottom() -> List<Int> {
  var rng = random.new(1)
  List.filled_by(size, rank => if rank < size / 10 { -1 - rank } else { rng.below(15) })
}

fn main() {
  limit = time_to_sort() * sorts_allowed
  check_time(bulk_at_bottom(), 16, limit)
}
