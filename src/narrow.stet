// Spreads a feed to a small distance. It goes over the items twice: once to read their runs and
// give those lanes, and once to move them.

import ./lanes as picking { Lanes, Width }
import ./majority
import ./outcome { Outcome }
import ./promotion { Tail }
import ./queues { Queue, end_of_queue }
import ./reorder { Movement }
import ./runs as feed_runs { Run, Runs, max_lanes, max_run_size }
import ./sweep as sweeping { Sweep }

pub fn can_spread(item_count: Size, distance: Int) -> Bool {
  1 <= item_count <= sweeping.max_items and 2 <= distance <= max_lanes
}

// Reading and picking take turns, so that one batch is fetched from memory while the last is
// placed.
const batch_size = 256

pub fn spread<T, K: Equal + Copy>(
  edit items: [T],
  wanted: Width,
  seller_of: fn(T) -> K,
) -> Outcome {
  require can_spread(items.size, wanted)

  tested claim is_permutation(items, old items)

  (plan, crowded) = plan_for(items, wanted, seller_of)
  match take plan {
    :in_lanes(distance, runs, tail) => {
      (movement, crowded_position) = apply(edit items, distance, runs, tail, crowded.first)
      Outcome { achieved: distance, crowded_position, crowded_count: crowded.size, movement }
    }
    :alternating(positions) => {
      (movement, crowded_position) = (Movement.of(positions), positions[crowded.first])
      reorder.apply(edit items, positions)
      Outcome { achieved: 1, crowded_position, crowded_count: crowded.size, movement }
    }
  }
}

type Plan = in_lanes(Width, List<Run>, Tail) | alternating(List<u32>)

fn plan_for<T: Any, K: Equal + Copy>(
  items: [T],
  wanted: Width,
  seller_of: fn(T) -> K,
) -> (Plan, Queue) {
  var (feed, lanes) = read_and_pick(items, wanted, seller_of)
  var crowded = Queue { first: 0, size: 0 }
  loop {
    distance = lanes.distance
    match promotion.finish(lanes, feed.sellers, edit feed.runs, items.size) {
      :fits(tail) => return (:in_lanes(distance, take feed.runs, tail), crowded)
      :too_crowded(crowding) => {
        crowded = crowding.longest
        widest = Width.of(crowding.widest_distance(wanted)) else break
        lanes = Lanes.new(widest, feed.sellers[0])
        lanes.advance(feed.sellers, edit feed.runs, () => {})
      }
    }
  }

  (:alternating(majority.positions(links_from(feed, crowded.first, items.size), crowded)), crowded)
}

simd fn read_and_pick<T: Any, K: Equal + Copy>(
  items: [T],
  distance: Width,
  seller_of: fn(T) -> K,
) -> (Runs<K>, Lanes<K>) {
  var feed = Runs<K>.with_room(items.size)
  longest = picking.longest_run(distance)
  feed.read(items[..1], longest, seller_of)
  var lanes = Lanes.new(distance, feed.sellers[0])
  var start = 1
  loop {
    end = min(start + batch_size, items.size)
    if start < end { feed.read(items[start..end], longest, seller_of) }
    var fetched = end
    lanes.advance(feed.sellers, edit feed.runs, () => {
      items.prefetch(fetched)
      fetched += 2
    })

    if end == items.size { return (feed, lanes) }
    start = end
  }
}

// Threads the queue of the seller whose first item has this rank.
fn links_from<K: Equal>(feed: Runs<K>, first_rank: Size, size: Size) -> List<u32> {
  var first_run = 0, rank = 0
  while rank < first_rank {
    rank += feed.runs[first_run].size()
    first_run += 1
  }

  var links = List.filled(size, end_of_queue), next = end_of_queue
  rank = size
  for index, run in reverse feed.runs {
    is_in_queue = feed.sellers[index] == feed.sellers[first_run]
    for _ in 0..run.size() {
      rank -= 1
      links[rank] = next
      next = if is_in_queue { u32(rank) } else { next }
    }
  }

  links
}

const block_runs = 128
const row = max_run_size + 1

// Returns the movement, and where the item with the watched rank went.
fn apply<T>(
  edit items: [T],
  distance: Width,
  runs: [Run],
  tail: Tail,
  watched: Size,
) -> (Movement, Size) {
  tested claim is_permutation(items, old items)

  var sweep = Sweep.new(items.size), fronts = [i32(0); max_lanes]
  for lane in 0..max_lanes { fronts[lane] = i32(lane) }
  var block = [i32(0); block_runs * row], rank = 0, watched_position = 0
  for some_runs in runs[..tail.first_run].chunks(block_runs) {
    count = list_positions(some_runs, distance, edit fronts, edit block)
    if block[..count].get(watched - rank) is some(position) { watched_position = position }
    sweep.send(edit items, block[..count])
    rank += count
  }

  if tail.positions.get(watched - rank) is some(position) { watched_position = position }
  for positions in tail.positions.chunks(1024) { sweep.send(edit items, positions) }
  (sweep.movement, watched_position)
}

// Writes the positions of the runs' items, and returns how many there are. Each run writes a whole
// row, whatever its size, and the next run overwrites what it didn't need.
simd fn list_positions(
  runs: [Run],
  distance: Width,
  edit fronts: [i32; max_lanes],
  edit positions: [i32],
) -> Size {
  var count: Size = 0
  for run in runs {
    front = fronts[run.lane()]
    if front > sweeping.max_items { panic("a run starts inside the feed") }
    edit out = positions[count..count + row]
    for k in 0..row { out[k] = front + i32(k * distance) }
    fronts[run.lane()] = front + i32(run.size() * distance)
    count += run.size()
  }

  count
}
