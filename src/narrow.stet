// Spreads a feed to a small distance. It goes over the items twice: once to read their runs and
// give those lanes, and once to move them.

import ./board { Board }
import ./lanes as picking { Lanes }
import ./majority
import ./outcome { Outcome }
import ./promotion { Tail }
import ./queues { Queue, end_of_queue }
import ./reorder { Movement }
import ./runs as feed_runs { Run, Runs, SmallDistance, max_items, max_lanes, row_size }
import ./sweep { Sweep }

pub fn can_spread(item_count: Size, distance: Int) -> Bool {
  1 <= item_count <= max_items and 2 <= distance <= max_lanes
}

// Reading and picking take turns, so that one batch is fetched from memory while the last is
// placed.
const batch_size = 256

pub fn spread<T, K: Equal + Copy>(
  edit items: [T],
  wanted: SmallDistance,
  seller_of: fn(T) -> K,
) -> Outcome {
  require can_spread(items.size, wanted)

  claim is_permutation(items, old items)

  (plan, crowded) = if wanted <= 8 {
    plan_for<T, K, 8>(items, wanted, seller_of)
  } else {
    plan_for<T, K, max_lanes>(items, wanted, seller_of)
  }

  match take plan {
    :in_lanes(distance, runs, tail) => {
      (movement, crowded_position) = apply(edit items, distance, runs, tail, crowded.first)
      Outcome {
        achieved: distance,
        crowded_position,
        crowded_count: crowded.size,
        movement,
        sellers: proof_only([]),
        positions: proof_only([]),
      }
    }
    :alternating(positions) => {
      (movement, crowded_position) = (Movement.of(positions), positions[crowded.first])
      reorder.apply(edit items, positions)
      Outcome {
        achieved: 1,
        crowded_position,
        crowded_count: crowded.size,
        movement,
        sellers: proof_only([]),
        positions: proof_only([]),
      }
    }
  }
}

type Plan = in_lanes(SmallDistance, List<Run>, Tail) | alternating(List<u32>)

fn plan_for<T: Any, K: Equal + Copy, width>(
  items: [T],
  wanted: SmallDistance,
  seller_of: fn(T) -> K,
) -> (Plan, Queue) {
  var (feed, lanes) = read_and_pick<T, K, width>(items, wanted, seller_of)
  var crowded = Queue { first: 0, size: 0 }
  loop {
    distance = lanes.distance
    match promotion.finish(lanes, edit feed, items.size) {
      :fits(tail) => return (:in_lanes(distance, take feed.runs, tail), crowded)
      :too_crowded(crowding) => {
        crowded = crowding.longest
        widest = SmallDistance.of(crowding.widest_distance(wanted)) else break
        lanes = Lanes.new(widest, feed.sellers[0], proof_only(feed.cut()))
        lanes.advance(feed.sellers, edit feed.runs, () => {})
      }
    }
  }

  (
    :alternating(
      majority.positions(links_from(feed, crowded.first, items.size), crowded, proof_only([]))
    ),
    crowded,
  )
}

simd fn read_and_pick<T: Any, K: Equal + Copy, width>(
  items: [T],
  distance: SmallDistance,
  seller_of: fn(T) -> K,
) -> (Runs<K>, Lanes<K, width>) {
  var feed = Runs<K>.with_room(items.size)
  longest = picking.longest_run(distance)
  var end = min(batch_size, items.size), first_run = 0
  feed.read(items[..end], longest, seller_of)
  var lanes = Lanes<K, width>.new(distance, feed.sellers[0], proof_only(feed.cut()))
  loop {
    // Each run fetches its share of the next batch. These count 256ths of an item.
    var fetched = end << 8
    share = (batch_size << 8) / (feed.runs.size - first_run)
    lanes.advance(feed.sellers, edit feed.runs, () => {
      items.prefetch(fetched >> 8)
      fetched += share
    })

    if end == items.size { return (feed, lanes) }
    first_run = feed.runs.size
    start = replace(edit end, min(end + batch_size, items.size))
    feed.read(items[start..end], longest, seller_of)
  }
}

// Threads the queue of the seller whose first item has this rank.
fn links_from<K: Equal>(feed: Runs<K>, first_rank: Size, size: Size) -> List<u32> {
  var first_run = 0, rank = 0
  while rank < first_rank {
    rank += feed.runs[first_run].size()
    first_run += 1
  }

  var links = List.filled(size, end_of_queue), next = end_of_queue
  rank = size
  for index, run in reverse feed.runs {
    is_in_queue = feed.sellers[index] == feed.sellers[first_run]
    for _ in 0..run.size() {
      rank -= 1
      links[rank] = next
      next = if is_in_queue { u32(rank) } else { next }
    }
  }

  links
}

const block_runs = 128

// Returns the movement, and where the item with the watched rank went.
fn apply<T>(
  edit items: [T],
  distance: SmallDistance,
  runs: [Run],
  tail: Tail,
  watched: Size,
) -> (Movement, Size) {
  claim is_permutation(items, old items)

  var sweep = Sweep.new(items.size, proof_only([])), fronts = [u32(0); max_lanes]
  for lane in 0..max_lanes { fronts[lane] = u32(lane) }
  var block = [u32(0); block_runs * row_size], rank = 0, watched_position = 0
  for some_runs in runs[..tail.first_run].chunks(block_runs) {
    count = feed_runs.list_positions(
      some_runs,
      distance,
      edit fronts,
      edit block,
      proof_only([]),
      proof_only(Board.new(2)),
    )
    if block[..count].get(watched - rank) is some(position) { watched_position = position }
    sweep.send(edit items, block[..count], proof_only(old items))
    rank += count
  }

  if tail.positions.get(watched - rank) is some(position) { watched_position = position }
  for positions in tail.positions.chunks(block.size) {
    sweep.send(edit items, positions, proof_only(old items))
  }

  (sweep.movement, watched_position)
}
