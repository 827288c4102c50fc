// Times the package on ranked feeds of small listings, at a distance of 8. The arguments are the
// load, and how many times to repeat it on freshly ranked feeds. Only the spreading is timed.

import random
import spread

data Listing { seller: u64, id: u64, score: F64 }

table Load | feeds: Size | listings: Size | sellers: Int {
  large    | 1           | 10_000_000     | 1_050_000
  small    | 10_000      | 1000           | 300
  tiny     | 1_000_000   | 10             | 20
}

// One seller has about a tenth of the items, and most of the others have only a few. Half of the
// time, a seller's item starts a run of two to five.
fn Load.ranked_feed(self, edit rng: random.Rng) -> List<Listing> {
  var feed = List<Listing>()
  feed.reserve_exact(@listings)
  salt = rng.next()
  while feed.size < @listings {
    skewed = 1 + min(rng.below(@sellers), rng.below(2 * @sellers))
    number = if rng.chance(0.1) { 0 } else { skewed }
    seller = (u64(number) +% salt) *% 0x9e37_79b9_7f4a_7c15
    run = if rng.chance(0.5) { 1 } else { 2 + rng.below(4) }
    for _ in 0..min(run, @listings - feed.size) {
      feed.push(Listing { seller, id: u64(feed.size), score: 1.0 / F64(feed.size + 1) })
    }
  }

  feed
}

type Usage = give_a_load_and_a_count

fn main() {
  [name, count] = Env.args() else fail Usage.give_a_load_and_a_count
  load = Load.from_name(name) else fail Usage.give_a_load_and_a_count
  repeats = count.to_int() else fail Usage.give_a_load_and_a_count

  var rng = random.new(1), times = List<Int>(), checksum: u64 = 0, moved = 0, short = 0
  for _ in 0..repeats {
    var feeds = List.filled_by(load.feeds, _ => load.ranked_feed(edit rng))
    start = Clock.monotonic()
    for edit feed in feeds {
      report = spread.by_seller(edit feed, 8, listing => listing.seller)
      moved += report.movement.total_distance
      short += Int(report.spacing is :short(_))
    }

    times.push((Clock.monotonic() - start).micros())
    for feed in feeds {
      for listing in feed { checksum = checksum *% 31 +% listing.id }
    }
  }

  // The times go to the log, so that two builds' outputs can be compared.
  Console.print("order {checksum.hex(16)}, moved by {moved}, {short} short")
  times.sort()
  median = times.get(times.size / 2) else return
  Log.line("median {median} us, best {times[0]} us")
}
