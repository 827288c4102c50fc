// Spreads a feed to a small distance. It goes over the items twice: once to read their runs and
// give those lanes, and once to move them. If the promotions would take too long, or only the top
// is to be spaced, the wide path finishes the job, with the sellers that were read here.

import ../crowding { Crowding }
import ../fallback { Fallback }
import ../majority
import ../outcome { Outcome, carry_out }
import ../queues as seller_queues { Queue, Queues, end_of_queue, next_from, no_queue }
import ../tally { Tally }
import ../wide/wide { QueuedFeed }
import ./lanes as picking { Lanes }
import ./promotion { Tail }
import ./runs as feed_runs {
  Cut, Run, Runs, SmallDistance, are_on_board, max_lanes, max_narrow_items, max_run_size, row_size,
}
import ./sweep { Sweep }
import ../proofs/passing
import ../proofs/rules {
  alternates, is_most_crowded, is_moved, is_reordering, is_widest, keeps_apart, numbers_stand_for,
  opens_with_best,
}
import ./proofs/board { Board }

pub fn can_spread(item_count: Size, distance: Int) -> Bool {
  1 <= item_count <= max_narrow_items and 2 <= distance <= max_lanes
}

// Reading and picking take turns, so that one batch is fetched from memory while the last is
// placed.
const batch_size = 256

// How many runs the promotions may go over again. One pass down the feed is about as slow as
// queuing every seller, or quicker. A small feed gets more passes, since it stays in the cache.
pub fn promotion_budget(item_count: Size) -> Size { max(item_count, 4096) }

pub fn spread<T: Any, K: Key + Copy>(
  edit items: [T],
  wanted: SmallDistance,
  fallback: Fallback,
  budget: Size,
  seller_of: fn(T) -> K,
) -> Outcome {
  require can_spread(items.size, wanted)

  claim is_permutation(items, old items)
  claim is_moved(items, old items, result.positions) and result.is_right(wanted, fallback)
  claim numbers_stand_for(result.sellers, (old items).map(seller_of))

  Plan { order, crowded, cut } = if wanted <= 8 {
    plan_for<T, K, 8>(items, wanted, fallback, budget, seller_of)
  } else {
    plan_for<T, K, max_lanes>(items, wanted, fallback, budget, seller_of)
  }

  match take order {
    :in_lanes(distance, runs, tail, board) => {
      (tally, crowded_position) = apply(edit items, distance, runs, tail, crowded.first, cut, board)
      proof passing.fair_is_best(tail.below(board, cut.starts), cut.sellers, distance)

      // carry_out would need every position in a list, which takes more time and memory.
      Outcome {
        achieved: distance,
        crowded_position,
        crowded_count: crowded.size,
        tally,
        sellers: proof_only(cut.sellers),
        positions: proof_only(tail.below(board, cut.starts)),
      }
    }
    :alternating(positions) => carry_out(edit items, positions, 1, crowded, proof_only(cut.sellers))
    :undecided(queued) => wide.spread_queued(edit items, wanted, fallback, queued)
  }
}

// A seller may borrow from its item, so a plan holds none, and the items only move once it's made.
// `cut` and the board are for proofs.
type Plan { order: Order, crowded: Queue = no_queue, cut: ProofOnly<Cut> }

type Order =
  | in_lanes(SmallDistance, List<Run>, Tail, ProofOnly<Board>)
  | alternating(List<u32>)
  | undecided(QueuedFeed)

spec fn Plan.is_right(self, size: Int, wanted: Int, fallback: Fallback) -> Bool {
  sellers = @cut.sellers
  names_crowded = is_most_crowded(sellers, @crowded.first, @crowded.size)
  sellers.size == size and (every number in sellers { 0 <= number < size }) and match @order {
    :in_lanes(distance, runs, tail, board) => is_laid_out(distance, runs, tail, @cut, board)
      and is_widest(sellers, distance, wanted)
      and (distance == wanted
        or (names_crowded
          and fallback is :widest
          and opens_with_best(tail.below(board, @cut.starts))))
    :alternating(positions) => is_reordering(positions)
      and keeps_apart(positions, sellers, 1)
      and opens_with_best(positions)
      and is_widest(sellers, 1, wanted)
      and names_crowded
      and fallback is :widest
      and alternates(positions, sellers, sellers[@crowded.first], @crowded.size)
    :undecided(queued) => numbers_stand_for(queued.queues.numbers, sellers)
  }
}

// The runs have the board's lanes, and the tail finishes the feed.
spec fn is_laid_out(distance: Int, runs: [Run], tail: Tail, cut: Cut, board: Board) -> Bool {
  board.is_complete()
    and board.top == 0
    and board.distance == distance
    and board.sellers == cut.sellers
    and cut.is_sound()
    and cut.starts[0] == 0
    and cut.has_sizes(runs, max_run_size)
    and are_on_board(runs, cut.starts, 0, board)
    and tail.completes(board, cut.starts)
}

fn plan_for<T: Any, K: Key + Copy, width>(
  items: [T],
  wanted: SmallDistance,
  fallback: Fallback,
  budget: Size,
  seller_of: fn(T) -> K,
) -> Plan {
  proved require 1 <= items.size <= max_narrow_items, wanted <= width <= max_lanes

  claim result.is_right(items.size, wanted, fallback)
  claim numbers_stand_for(result.cut.sellers, items.map(seller_of))

  var (feed, lanes) = read_and_pick<T, K, width>(items, wanted, seller_of)
  cut: ProofOnly<Cut> = proof_only(feed.cut())
  board: ProofOnly<Board> = proof_only(lanes.pass.board)
  proof feed_runs.runs_are_cut(feed, picking.longest_run(wanted))
  crowding = match promotion.finish(lanes, edit feed, items.size, budget) {
    :fits(tail) => return Plan { order: :in_lanes(wanted, take feed.runs, tail, board), cut }
    :over_budget => return Plan { order: handed_over(feed), cut }
    :too_crowded(found) => found
  }

  order: Order = match fallback.aim(crowding, wanted, proof_only(cut.sellers)) {
    :throughout(distance) => narrowed<K, width>(feed, distance, crowding, budget, cut)
    :alternating => {
      links = links_from(feed, crowding.longest.first, items.size, cut)
      :alternating(majority.positions(links, crowding.longest, proof_only(cut.sellers)))
    }
    :top(_) => handed_over(feed)
  }

  Plan { order, crowded: crowding.longest, cut }
}

// Picks again from the top, at a distance that the sellers' counts allow.
fn narrowed<K: Key + Copy, width>(
  take feed: Runs<K>,
  distance: SmallDistance,
  crowding: Crowding,
  budget: Size,
  cut: ProofOnly<Cut>,
) -> Order {
  spec longest = picking.longest_run(distance)
  proved require feed.is_sound(longest), cut == feed.cut(), distance <= width <= max_lanes
  proved require crowding.describes(cut.sellers), crowding.has_room_below_best(distance)

  claim match result {
    :in_lanes(kept, runs, tail, board) => kept == distance
      and is_laid_out(distance, runs, tail, cut, board)
      and opens_with_best(tail.below(board, cut.starts))
    :alternating(_) => false
    :undecided(queued) => numbers_stand_for(queued.queues.numbers, cut.sellers)
  }

  proof feed_runs.runs_are_cut(feed, longest)
  var lanes = Lanes<K, width>.new(distance, feed.sellers[0], cut)
  proof picking.new_keeps_to_board(lanes, feed.sellers, feed.runs, longest)
  lanes.advance(feed.sellers, edit feed.runs, () => {})
  board: ProofOnly<Board> = proof_only(lanes.pass.board)

  // It can't be too crowded now, but the promotions can still go over their budget.
  :fits(tail) =
    promotion.finish(lanes, edit feed, crowding.item_count, budget) else return handed_over(feed)
  proof passing.fair_opens_with_best(tail.below(board, cut.starts), cut.sellers, distance, crowding)
  :in_lanes(distance, take feed.runs, tail, board)
}

// Leaves the order to the wide path, without asking for any seller again.
fn handed_over<K: Key + Copy>(take feed: Runs<K>) -> Order {
  proved require feed.is_sound(max_run_size)

  claim result is :undecided(queued)
    and numbers_stand_for(queued.queues.numbers, (old feed).seen.sellers)

  :undecided(QueuedFeed.of(feed.item_sellers(), seller => seller))
}

// The lanes have been down all of the feed that has been read.
spec fn have_picked<K: Equal, width>(lanes: Lanes<K, width>, feed: Runs<K>, cut: Cut) -> Bool {
  lanes.keep_to_board(feed.sellers, feed.runs)
    and lanes.has_seen(feed.runs.size)
    and lanes.pass.is_first(cut)
}

simd fn read_and_pick<T: Any, K: Equal + Copy, width>(
  items: [T],
  distance: SmallDistance,
  seller_of: fn(T) -> K,
) -> (Runs<K>, Lanes<K, width>) {
  proved require 1 <= items.size <= max_narrow_items, distance <= width <= max_lanes

  claim result.0.is_sound(picking.longest_run(distance))
    and result.0.seen.sellers.size == items.size
  claim have_picked(result.1, result.0, result.0.cut()) and result.1.distance == distance
  claim result.0.seen.sellers == items.map(seller_of)

  var feed = Runs<K>.with_room(items.size)
  longest = picking.longest_run(distance)
  var end = min(batch_size, items.size), first_run = 0
  feed.read(items[..end], longest, seller_of)
  var lanes = Lanes<K, width>.new(distance, feed.sellers[0], proof_only(feed.cut()))
  proof picking.new_keeps_to_board(lanes, feed.sellers, feed.runs, longest)
  loop {
    invariant feed.is_sound(longest),
      feed.seen.sellers.size == end <= items.size,
      0 <= first_run < feed.runs.size
    invariant lanes.keep_to_board(feed.sellers, feed.runs),
      lanes.pass.is_first(feed.cut()),
      lanes.distance == distance
    decreases items.size - end

    // Each run fetches its share of the next batch. These count 256ths of an item. They're only a
    // hint to the cache, so the sum needs no guard.
    var fetched = end << 8
    share = (batch_size << 8) / (feed.runs.size - first_run)
    lanes.advance(feed.sellers, edit feed.runs, () => {
      items.prefetch(fetched >> 8)
      fetched = fetched +% share
    })

    if end == items.size { return (feed, lanes) }
    first_run = feed.runs.size
    start = replace(edit end, min(end + batch_size, items.size))
    spec (before, picked) = (feed, lanes)
    feed.read(items[start..end], longest, seller_of)
    lanes.extend(proof_only(feed.cut()))
    proof feed_runs.runs_are_cut(feed, longest)
    proof feed_runs.numbers_are_kept(before.seen.sellers, feed.seen.sellers)
    proof picking.extension_keeps_to_board(
      picked,
      before.sellers,
      before.runs,
      lanes,
      feed.sellers,
      feed.runs,
      feed.cut(),
      longest,
    )
  }
}

// Threads the queue of the seller whose first item has this rank.
fn links_from<K: Equal>(
  feed: Runs<K>,
  first_rank: Size,
  size: Size,
  cut: ProofOnly<Cut>,
) -> List<u32> {
  spec seller = cut.sellers[first_rank]
  proved require cut.is_sound(), cut.starts[0] == 0, first_rank < size == cut.sellers.size
  proved require cut.has_sellers(feed.sellers), cut.has_sizes(feed.runs, max_run_size)

  claim majority.is_threaded(result, cut.sellers, seller)

  var first_run = 0, end = feed.runs[0].size()
  while end <= first_rank {
    invariant 0 <= first_run < feed.runs.size,
      cut.starts[first_run] <= first_rank,
      end == cut.starts[first_run + 1]

    first_run += 1
    end += feed.runs[first_run].size()
  }

  var links = List.filled(size, end_of_queue), next = end_of_queue, rank = size
  for index, run in reverse feed.runs {
    invariant rank == cut.starts[index],
      links.size == size,
      next == next_from(cut.sellers, seller, rank)
    invariant every below in rank..size {
      links[below] == next_from(cut.sellers, seller, below + 1)
    }

    is_in_queue = feed.sellers[index] == feed.sellers[first_run]
    for done in 0..run.size() {
      invariant rank == cut.starts[index + 1] - done,
        links.size == size,
        next == next_from(cut.sellers, seller, rank)

      rank -= 1
      links[rank] = next
      next = if is_in_queue { u32(rank) } else { next }
    }
  }

  links
}

const block_runs = 128

// Returns the tally, and where the item with the watched rank went.
fn apply<T: Any>(
  edit items: [T],
  distance: SmallDistance,
  runs: [Run],
  tail: Tail,
  watched: Size,
  cut: ProofOnly<Cut>,
  board: ProofOnly<Board>,
) -> (Tally, Size) {
  spec targets = tail.below(board, cut.starts)
  proved require is_laid_out(distance, runs, tail, cut, board), items.size == cut.sellers.size

  claim is_permutation(items, old items)
  claim is_moved(items, old items, targets) and result.0.is_of(targets, 0, items.size)
  claim watched >= items.size or result.1 == targets[watched]

  spec ranked = items
  var sweep = Sweep.new(items.size, proof_only(targets)), fronts = [u32(0); max_lanes]
  for lane in 0..max_lanes { fronts[lane] = u32(lane) }
  var block = [u32(0); block_runs * row_size], rank = 0, watched_position = 0, first_run = 0
  while first_run < tail.first_run {
    invariant 0 <= first_run <= tail.first_run,
      rank == cut.starts[first_run],
      board.had_fronts(fronts, rank)
    invariant is_permutation(items, old items),
      sweep.targets == targets,
      sweep.has_sent(rank, items, ranked)
    invariant watched_position >= 0, watched >= rank or watched_position == targets[watched]

    end_run = min(first_run + block_runs, tail.first_run)
    proof block_is_laid_out(distance, runs, tail, cut, board, first_run, end_run)
    starts: ProofOnly<List<Int>> = proof_only(cut.starts[first_run..end_run + 1])
    count = feed_runs.list_positions(
      runs[first_run..end_run],
      distance,
      edit fronts,
      edit block,
      starts,
      board,
    )
    if block[..count].get(watched - rank) is some(position) { watched_position = position }
    sweep.send(edit items, block[..count])
    (rank, first_run) = (rank + count, end_run)
  }

  if tail.positions.get(watched - rank) is some(position) { watched_position = position }
  var sent = 0
  while sent < tail.positions.size {
    // The tail's items follow the runs' in ranked order.
    invariant sweep.has_sent(rank + sent, items, ranked)

    end = min(sent + block.size, tail.positions.size)
    sweep.send(edit items, tail.positions[sent..end])
    sent = end
  }

  (sweep.tally, watched_position)
}

proof fn block_is_laid_out(
  distance: Int,
  runs: [Run],
  tail: Tail,
  cut: Cut,
  board: Board,
  first_run: Int,
  end_run: Int,
) {
  require is_laid_out(distance, runs, tail, cut, board), 0 <= first_run <= end_run <= tail.first_run
  decreases end_run

  spec starts = cut.starts[first_run..end_run + 1]
  spec block = runs[first_run..end_run]
  claim starts[block.size] - starts[0] <= block.size * max_run_size
  claim are_on_board(block, starts, 0, board)
  claim every run in 0..block.size {
    starts[run + 1] - starts[run] == block[run].size() >= 1
      and starts[run + 1] <= starts[block.size]
  }

  claim every rank in starts[0]..starts[block.size] {
    board.positions[rank] == tail.below(board, cut.starts)[rank] < cut.sellers.size
  }

  if first_run < end_run {
    block_is_laid_out(distance, runs, tail, cut, board, first_run, end_run - 1)
  }
}
