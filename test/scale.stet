// Spreads feeds of millions of items in several shapes, checks each result, and prints the times.
// The one optional argument is the number of items.

import random
import spread

data Item { seller: Int, rank: Int }

table Shape           | distance: Int {
  already_spaced      | 10
  ten_sellers         | 5
  thousand_sellers    | 10
  million_sellers     | 10
  mostly_single_items | 10
  long_tail           | 8
  in_runs             | 8
  eight_blocks        | 8
  sorted_by_seller    | 1000
  crowded_at_top      | 10
  crowded_at_bottom   | 10
  huge_distance       | 1_000_000
  majority            | 4
}

// `above` is the seller of the item that ranks just above this one.
fn Shape.seller_at(self, rank: Int, size: Int, above: Int, edit rng: random.Rng) -> Int {
  match self {
    :already_spaced => rank % 1000
    :ten_sellers => rng.below(10)
    :thousand_sellers => rng.below(1000)
    :million_sellers | :huge_distance => rng.below(1_000_000)
    :mostly_single_items => if rng.chance(0.1) { rank - 1 } else { rank }
    :long_tail => rng.below(1 << rng.below(20))
    :in_runs => if rng.chance(0.55) { above } else { max(rng.below(1_000_000), 100_000) }
    :eight_blocks => rank * 8 / size
    :sorted_by_seller => rank * 1000 / size
    :crowded_at_top => if rank < size / 10 { -1 } else { rng.below(10_000) }
    :crowded_at_bottom => if size - rank <= size / 10 { -1 } else { rng.below(10_000) }
    :majority => if rng.chance(0.7) { -1 } else { rng.below(10_000) }
  }
}

type Problem = bad_size | item_lost | seller_reordered | wrong_spacing | not_widest | wrong_movement

fn check(ranked: [Item], feed: [Item], wanted: Int, report: spread.Report) {
  var last_seen = Map<Int, Int>(), counts = Map<Int, Int>(), closest = wanted, total_distance = 0
  for position, item in feed {
    if item != ranked[item.rank] { fail Problem.item_lost }
    total_distance += (position - item.rank).abs()
    counts.increment(item.seller)

    // This also catches an item that appears twice.
    before = last_seen.put(item.seller, position) else continue
    if feed[before].rank >= item.rank { fail Problem.seller_reordered }
    closest = min(closest, position - before)
  }

  if closest != distance_kept(report, wanted) { fail Problem.wrong_spacing }
  if total_distance != report.movement.total_distance { fail Problem.wrong_movement }

  most = counts.values().max() else return
  room_for_wider = (most - 1) * (closest + 1) + counts.count((_, count) => count == most)
  if report.spacing is :short(_) and room_for_wider <= feed.size { fail Problem.not_widest }
}

fn distance_kept(report: spread.Report, wanted: Int) -> Int {
  if report.spacing is :short(shortfall) { shortfall.achieved } else { wanted }
}

fn main() {
  size = match Env.args() {
    [] => 3_000_000
    [text] if text.to_int() is some(number) and 0 <= number <= spread.max_items => number
    else => fail Problem.bad_size
  }

  for shape in Shape.all {
    var rng = random.new(1), ranked = List<Item>(), seller = 0
    for rank in 0..size {
      seller = shape.seller_at(rank, size, seller, edit rng)
      ranked.push(Item { seller, rank })
    }

    var feed = copy ranked
    start = Clock.monotonic()
    report = spread.by_seller(edit feed, shape.distance, item => item.seller)
    time = "{(Clock.monotonic() - start).ms()} ms"

    kept = "distance {distance_kept(report, shape.distance)} of {shape.distance}"
    moved = report.movement.items_moved.with_commas()
    Console.print("{shape.name.pad_end(20)}{time.pad_start(9)}  {kept}, {moved} moved")
    check(ranked, feed, shape.distance, report)
  }
}
