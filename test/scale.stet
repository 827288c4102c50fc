// Spreads feeds of millions of items in several shapes, checks each result, and prints the times.
// The one optional argument is the number of items.

import random
import spread

data Item { seller: Int, rank: Int }

table Shape           | distance: Int {
  already_spaced      | 10
  ten_sellers         | 5
  thousand_sellers    | 10
  million_sellers     | 10
  mostly_single_items | 10
  long_tail           | 8
  in_runs             | 8
  eight_blocks        | 8
  sorted_by_seller    | 1000
  crowded_at_top      | 10
  crowded_at_bottom   | 10
  huge_distance       | 1_000_000
  majority            | 4
  short_narrow        | 16
  short_wide          | 40
  promoted_wide       | 20
  majority_wide       | 40
  many_promoted       | 16
  many_take_turns     | 200_000
}

// `above` is the seller of the item that ranks just above this one.
fn Shape.seller_at(self, rank: Int, size: Int, above: Int, edit rng: random.Rng) -> Int {
  match self {
    :already_spaced => rank % 1000
    :ten_sellers => rng.below(10)
    :thousand_sellers => rng.below(1000)
    :million_sellers | :huge_distance => rng.below(1_000_000)
    :mostly_single_items => if rng.chance(0.1) { rank - 1 } else { rank }
    :long_tail => rng.below(1 << rng.below(20))
    :in_runs => if rng.chance(0.55) { above } else { max(rng.below(1_000_000), 100_000) }
    :eight_blocks => rank * 8 / size
    :sorted_by_seller => rank * 1000 / size
    :crowded_at_top => if rank < size / 10 { -1 } else { rng.below(10_000) }
    :crowded_at_bottom => if size - rank <= size / 10 { -1 } else { rng.below(10_000) }
    :majority => if rng.chance(0.7) { -1 } else { rng.below(10_000) }
    :short_narrow | :short_wide => if rank < 100 { rank } else { max(rng.below(1000), 150) }
    :promoted_wide => if size - rank <= size / 10 { -1 - rank % 2 } else { rng.below(10_000) }
    :many_promoted => if rank < size / 10 { -1 - rank } else { rng.below(15) }
    :many_take_turns => if rank < size / 2 { rng.below(100_000) } else { -1 }
    :majority_wide => if rank > 100 and rng.chance(0.7) { -1 } else { rng.below(10_000) }
  }
}

type Problem =
  | bad_size
  | item_lost
  | seller_reordered
  | wrong_spacing
  | not_widest
  | wrong_shortfall
  | wrong_movement
  | passed_over
  | not_alternating
  | wrong_top
  | top_too_short

fn check(ranked: [Item], feed: [Item], wanted: Int, report: spread.Report) {
  distance = distance_kept(report, wanted)
  if closest_pair(ranked, feed, wanted) != distance { fail Problem.wrong_spacing }
  if movement_in(feed) != report.movement { fail Problem.wrong_movement }

  if report.spacing is :short(shortfall) {
    counts = counts_in(ranked)
    check_shortfall(ranked, feed, counts, wanted, shortfall)
    most = shortfall.crowded_count
    tied = counts.count((_, count) => count == most)
    if (most - 1) * wanted + tied <= feed.size { fail Problem.wrong_shortfall }

    // The best item stays first, so the most crowded sellers start below it unless it's theirs.
    if feed[0].rank != 0 { fail Problem.passed_over }
    start = if counts[feed[0].seller] == most { 0 } else { 1 }
    if start + (most - 1) * (distance + 1) + tied <= feed.size { fail Problem.not_widest }
    if distance == 1 { return check_alternating(feed, shortfall) }
  }

  check_picks(ranked, feed, distance)
}

// For a feed that can't meet the wanted distance.
fn check_top(ranked: [Item], feed: [Item], wanted: Int, depth: Int, report: spread.TopReport) {
  :short(shortfall) = report.spacing else fail Problem.wrong_spacing
  if closest_pair(ranked, feed, wanted) != shortfall.achieved { fail Problem.wrong_spacing }
  if movement_in(feed) != report.movement { fail Problem.wrong_movement }
  counts = counts_in(ranked)
  check_shortfall(ranked, feed, counts, wanted, shortfall)

  top = feed[..report.spaced_top]
  is_exact = closest_pair(ranked, top, wanted) == wanted
    and top.last_items(wanted - 1).any(item => item.seller == feed[top.size].seller)
  if not is_exact { fail Problem.wrong_top }

  // A longer top couldn't hold more than this many items from any seller.
  most = top.size / wanted + 1
  if top.size < depth and counts.values().sum(count => min(count, most)) > top.size {
    fail Problem.top_too_short
  }
}

// The least distance between two items from one seller, up to the wanted one.
fn closest_pair(ranked: [Item], feed: [Item], wanted: Int) -> Int {
  var last_seen = Map<Int, Int>(), closest = wanted
  for position, item in feed {
    if item != ranked[item.rank] { fail Problem.item_lost }

    // This also catches an item that appears twice.
    before = last_seen.put(item.seller, position) else continue
    if feed[before].rank >= item.rank { fail Problem.seller_reordered }
    closest = min(closest, position - before)
  }

  closest
}

fn movement_in(feed: [Item]) -> spread.Movement {
  drops = List.filled_by(feed.size, position => position - feed[position].rank)
  spread.Movement {
    items_moved: drops.count(drop => drop != 0),
    total_distance: drops.sum(drop => drop.abs()),
    furthest_up: -(drops.min() else 0),
    furthest_down: drops.max() else 0,
  }
}

fn counts_in(items: [Item]) -> Map<Int, Int> {
  var counts = Map<Int, Int>()
  for item in items { counts.increment(item.seller) }
  counts
}

fn check_shortfall(
  ranked: [Item],
  feed: [Item],
  counts: Map<Int, Int>,
  wanted: Int,
  shortfall: spread.Shortfall,
) {
  most = counts.values().max() else fail Problem.wrong_shortfall
  first = ranked.find_where(item => counts[item.seller] == most)
  is_right = shortfall.wanted == wanted
    and shortfall.crowded_count == most
    and first == feed[shortfall.crowded_position].rank
  if not is_right { fail Problem.wrong_shortfall }
}

// The others' items are in ranked order between the crowded seller's.
fn check_alternating(feed: [Item], shortfall: spread.Shortfall) {
  crowded = feed[shortfall.crowded_position].seller
  others_start = if feed[0].seller == crowded { 1 } else { 0 }
  for position, item in feed {
    is_other = position % 2 == others_start and position < 2 * (feed.size - shortfall.crowded_count)
    if is_other == (item.seller == crowded) { fail Problem.not_alternating }
    if is_other and position > 1 and feed[position - 2].rank > item.rank {
      fail Problem.passed_over
    }
  }
}

// Each position has to get the best item whose seller has rested. The exception is where the
// sellers with the most items left have no room to spare, and then it gets the best of theirs.
fn check_picks(ranked: [Item], feed: [Item], distance: Int) {
  // For each rank, the seller's next item, and how many it has from this one on.
  var next = List<Int?>.filled(ranked.size, none), left = List.filled(ranked.size, 1)
  var firsts = Map<Int, Int>()
  for rank, item in reverse ranked {
    next[rank] = firsts.put(item.seller, rank)
    if next[rank] is some(later) { left[rank] += left[later] }
  }

  var most = left.max() else return
  var sellers_with = List.filled(most + 1, 0), offers = Offers {}
  for _, rank in firsts {
    sellers_with[left[rank]] += 1
    offers.add(rank, left[rank])
  }

  var is_placed = List.filled(ranked.size, false)
  for position, item in feed {
    if feed.get(position - distance) is some(above) and next[above.rank] is some(rank) {
      offers.add(rank, left[rank])
    }

    while sellers_with[most] == 0 { most -= 1 }
    is_tight = (most - 1) * distance + sellers_with[most] == feed.size - position
    if offers.best(is_tight, is_placed) != item.rank { fail Problem.passed_over }
    is_placed[item.rank] = true
    sellers_with[left[item.rank]] -= 1
    sellers_with[left[item.rank] - 1] += 1
  }
}

// The ranks that have been offered, in two orders. A placed one is dropped when it comes up.
type Offers { by_rank: Heap<(Int, Int)> = Heap(), fullest_first: Heap<(Int, Int)> = Heap() }

fn Offers.add(edit self, rank: Int, items_left: Int) {
  @by_rank.push((0, rank), (a, b) => a < b)
  @fullest_first.push((-items_left, rank), (a, b) => a < b)
}

fn Offers.best(edit self, is_tight: Bool, is_placed: [Bool]) -> Int? {
  edit heap = if is_tight { @fullest_first } else { @by_rank }
  while heap.peek() is some((_, rank)) and is_placed[rank] { heap.pop((a, b) => a < b) }
  heap.peek().map(offer => offer.1)
}

fn distance_kept(report: spread.Report, wanted: Int) -> Int {
  if report.spacing is :short(shortfall) { shortfall.achieved } else { wanted }
}

fn spread_top(ranked: [Item], distance: spread.Distance, depth: spread.Depth) {
  var feed = copy ranked
  start = Clock.monotonic()
  report = spread.top_by_seller(edit feed, distance, depth, item => item.seller)
  time = "{(Clock.monotonic() - start).ms()} ms"

  label = "  depth {depth.with_commas()}".pad_end(20)
  Console.print("{label}{time.pad_start(9)}  spaced top {report.spaced_top.with_commas()}")
  check_top(ranked, feed, distance, depth, report)
}

fn main() {
  size = match Env.args() {
    [] => 3_000_000
    [text] if text.to_int() is some(number) and 0 <= number <= spread.max_items => number
    else => fail Problem.bad_size
  }

  for shape in Shape.all {
    var rng = random.new(1), ranked = List<Item>(), seller = 0
    for rank in 0..size {
      seller = shape.seller_at(rank, size, seller, edit rng)
      ranked.push(Item { seller, rank })
    }

    var feed = copy ranked
    start = Clock.monotonic()
    report = spread.by_seller(edit feed, shape.distance, item => item.seller)
    time = "{(Clock.monotonic() - start).ms()} ms"

    kept = "distance {distance_kept(report, shape.distance)} of {shape.distance}"
    moved = report.movement.items_moved.with_commas()
    Console.print("{shape.name.pad_end(20)}{time.pad_start(9)}  {kept}, {moved} moved")
    check(ranked, feed, shape.distance, report)
    if report.spacing is :short(_) {
      for depth in [100, size] { spread_top(ranked, shape.distance, depth) }
    }
  }
}
