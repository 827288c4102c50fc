// Promotes the sellers that the lanes would carry past the bottom of the feed.
//
// Rounds and due sellers are as in src/wide/schedule.stet. The lanes' picks are right up to the
// first round that a due seller misses, which is usually near the bottom. There that seller takes
// the last slot, and since it's due in every later round too, that lane is *reserved* for it. The
// other lanes pick again from there, until nobody misses a round. Each pass reserves at least one
// more lane, but goes all the way to the bottom. So the passes have a budget, and a feed that needs
// more is left to the wide path.

part proofs/missed_round, proofs/repair

import ../crowding { Crowd, Crowding }
import ../queues { Queue }
import ./lanes as picking { Lanes, Pass, have_same_sizes, lanes_where }
import ./runs as feed_runs { Cut, Run, Runs, SmallDistance, are_on_board, max_lanes, row_size }
import ../proofs/counting { counts_skip, fewer_are_left }
import ../proofs/passing { is_fair }
import ../proofs/rules {
  count_from, is_most_crowded, is_reordering, is_spaced, is_unmoved, keeps_apart, left_from,
}
import ./proofs/board as boards {
  Board, item_at, lane_is_remainder, lane_of, run_moves_front, slot_in,
}
import ./proofs/fairness { are_due_in_order, starts_fairly }
import ./proofs/lateness {
  is_late, is_late_by, is_late_lane, is_on_course, is_orderly, leaves_room, tracks,
}
import ./proofs/settling { Round, is_settled, may_settle, taken_from, takes_from }

// The bottom of the feed, where a run's lane no longer says where its items go.
pub data Tail { first_run: Size, positions: List<u32> }

// Every item's position: the board's above the tail, and then the tail's own.
pub spec fn Tail.below(self, board: Board, starts: [Int]) -> [Int] {
  above = (starts.get(@first_run) else 0).clamp(0, board.positions.size)
  board.positions[..above] + @positions
}

// Those positions keep the rules.
pub spec fn Tail.completes(self, board: Board, starts: [Int]) -> Bool {
  0 <= @first_run < starts.size
    and 0 <= starts[@first_run] <= board.positions.size
    and is_reordering(@below(board, starts))
    and keeps_apart(@below(board, starts), board.sellers, board.distance)
    and is_fair(@below(board, starts), board.sellers, board.distance, board.sellers.size)
    and if is_spaced(board.sellers, board.distance) { is_unmoved(@below(board, starts)) }
}

// Whether the promotions could finish the feed at the lanes' distance.
pub type Verdict = fits(Tail) | too_crowded(Crowding) | over_budget

// Finishes the lanes, which have seen all the runs of a feed of `size` items. The passes may go
// over `budget` runs in all.
internal fn finish<K: Equal + Copy, width>(
  take lanes: Lanes<K, width>,
  edit feed: Runs<K>,
  size: Size,
  budget: Size,
) -> Verdict {
  spec board = (old lanes).pass.board
  spec cut = (old lanes).pass.cut()
  proved require lanes.keep_to_board(feed.sellers, feed.runs), lanes.has_seen(feed.runs.size)
  proved require lanes.pass.is_first(cut), cut.starts[0] == 0, size == cut.sellers.size
  proved require cut.has_sellers(feed.sellers), cut.has_sizes(feed.runs, 63 / lanes.distance)

  claim have_same_sizes(feed.runs, old feed.runs, 0) and feed.sellers == old feed.sellers
  claim feed.seen.sellers == old feed.seen.sellers and feed.starts == old feed.starts
  claim match result {
    :fits(tail) =>
      are_on_board(feed.runs, cut.starts, 0, board) and tail.completes(board, cut.starts)
    :too_crowded(crowding) =>
      crowding.describes(cut.sellers) and not crowding.has_room(board.distance)
    :over_budget => true
  }

  var ends = [0; width]
  lanes.finish(edit feed.runs, edit ends)
  (sellers, runs) = (feed.sellers[..], feed.runs[..])
  var cursor = Cursor { run: runs.size, rank: size, fronts: ends }
  var due = List<Item>()
  proof first_pass_is_on_course(board)
  var rounds_left = cursor.back_to_missed_round(lanes, sellers, runs, runs, 0, edit due)

  first_run = cursor.run
  var repair = Repair {
    distance: lanes.distance,
    size,
    sellers: sellers[first_run..],
    runs: runs[first_run..],
    pending: copy runs[first_run..],
    cursor: Cursor { ..cursor, run: 0 },
    first_rank: cursor.rank,
    positions: List.filled(size - cursor.rank + row_size, u32(0)),
    cut: proof_only(Cut { ..cut, starts: cut.starts[first_run..] }),
    head: proof_only(board.positions[..cursor.rank]),
    places: proof_only(taken_from(board, cursor.rank)),
    round: proof_only(Round { board, rounds: rounds_left, reserved: 0, rounds_at_top: 0 }),
  }

  spec found = due
  for edit item in due { item.run -= first_run }

  proof repair_starts_right(repair, cut, sellers, runs, first_run, found, due)
  var budget_left: Size = budget
  while rounds_left > 0 {
    // The latest pass is right down to the round that it misses, and each misses a later one.
    invariant repair.has_drafted(due, rounds_left)
    decreases rounds_left

    if not repair.promote(edit due, rounds_left) {
      return :too_crowded(crowding_of(due, rounds_left, size, repair.cut))
    }

    runs_left = repair.runs.size - repair.cursor.run
    budget_left = Size.of(budget_left - runs_left) else return :over_budget
    rounds_left = repair.pick_again(edit lanes, size - (rounds_left - 1) * lanes.distance, edit due)
  }

  repair.positions.truncate(size - cursor.rank)
  prove repair.places == repair.head + repair.positions
  :fits(Tail { first_run, positions: take repair.positions })
}

// If the due sellers don't fit in a round, that's the top one, and they have the most items.
fn crowding_of(due: [Item], most: Int, size: Size, cut: ProofOnly<Cut>) -> Crowding {
  spec sellers = cut.sellers
  proved require are_most_crowded(ranks_of(due), sellers, most), size == sellers.size < 1 << 31

  claim result.describes(sellers) and result.longest.size == most and result.tied == due.size

  best = due.min_by(item => item.rank) else panic("a seller missed the round")
  proof best_is_most_crowded(ranks_of(due), sellers, most, best.rank)
  longest = Queue { first: u32(best.rank), size: u32(most) }
  Crowding { item_count: u32(size), longest, tied: u32(due.size) }
}

type Item { run: Size, rank: Size }

// A point between two runs, with the rank and the lanes' fronts there.
type Cursor<width> { run: Size, rank: Int, fronts: [Int; width] }

// Goes back from the bottom until it's above the first round that a due seller misses, or at
// `top_run`. Returns the number of rounds left then, or 0 if none is missed, and lists the next
// item of each seller that misses it.
simd fn Cursor.back_to_missed_round<width, K: Equal>(
  edit self,
  lanes: Lanes<K, width>,
  sellers: [K],
  runs: [Run],
  pending: [Run],
  top_run: Size,
  edit due: List<Item>,
) -> Int {
  spec board = lanes.pass.board
  spec cut = lanes.pass.cut()
  proved require is_searchable(board, cut, runs, pending, top_run),
    lanes.pass.has_owners(lanes.owners, sellers)
  proved require lanes.distance == board.distance, sellers.size == runs.size, due.size == 0
  proved require @run == runs.size, @rank == cut.sellers.size, are_ends(@fronts, board)

  claim top_run <= @run and @is_on(board, cut) and @has_found(board, cut, due, result)

  (size, distance) = (@rank, lanes.distance)

  // An item is late if its seller's later ones can't fit below it. So those are late too, and the
  // seller ends up owning a lane that runs past the bottom.
  var fronts = copy @fronts
  late_lanes = lanes_where<width>(k => fronts[k] >= size + distance)
  proof search_starts_right(board, fronts, late_lanes)
  if late_lanes == 0 { return 0 }

  // An owner's item is late from its deadline on, which is a round earlier for each late item.
  var deadlines = [size; width], first_late = [Item { run: 0, rank: 0 }; width], round_start = size
  var run: Size = @run, rank = @rank
  proof nothing_is_tracked_yet(board, cut, deadlines, first_late, run)
  while run > top_run {
    invariant top_run <= run <= runs.size, rank == cut.starts[run], fronts == @fronts
    invariant are_fronts(fronts, board, rank),
      are_tracked(board, cut, deadlines, first_late, round_start, run)

    if lanes_where<width>(k => fronts[k] >= round_start) == 0 { break }

    run -= 1
    (lane, count) = (pending[run].lane(), pending[run].size())
    proof step_back(board, cut, runs, pending, top_run, run, fronts)
    end = @fronts[lane]
    front = end - count * distance
    spec fronts_below: [Int] = fronts
    @fronts[lane] = front

    // This second copy stays in a vector, for the test above.
    for k in 0..width {
      invariant every other in 0..width {
        fronts[other] == if other == lane < k { front } else { fronts_below[other] }
      }

      fronts[k] = if k == lane { front } else { fronts[k] }
    }

    prove fronts_below.with_item_at(lane, front) == fronts
    seller = sellers[run]
    owned = lanes_where<width>(k => lanes.owners[k] == seller)
    proof owner_is_late(lanes.pass, lanes.owners, sellers, run, owned, late_lanes)
    proof track_run(
      board,
      cut,
      deadlines,
      first_late,
      round_start,
      run,
      count,
      lane,
      end,
      owned.trailing_zeros(),
    )
    if (owned & late_lanes) != 0 {
      owner = owned.trailing_zeros()
      if count > 0 and end - distance >= deadlines[owner] {
        deadlines[owner] -= count * distance
        first_late[owner] = Item { run, rank: rank - count }
        round_start = min(round_start, deadlines[owner])
      }
    }

    rank -= runs[run].size()
  }

  (@run, @rank) = (run, rank)
  prove every above in 0..rank {
    board.positions[above] < max(board.top, round_start - distance)
  }

  var missing = lanes_where<width>(k => deadlines[k] == round_start)
  spec var listed = List<Int>()
  while missing != 0 {
    invariant are_listed(due, listed, first_late, deadlines, round_start, missing)
    decreases missing

    proof picking.lowest_bit(missing)
    spec listed = listed + [missing.trailing_zeros()]
    due.push(first_late[missing.trailing_zeros()])
    missing &= missing - 1
  }

  proof search_ends_right(board, cut, deadlines, first_late, round_start, run, due, listed)
  (size - round_start) / distance
}

// The work on a tail. An item is *settled* once it has its final position.
type Repair<K, width> {
  distance: SmallDistance,
  size: Size,
  sellers: [K],
  runs: [Run],
  // What's left of each run without its settled items, and its lane in the latest pass.
  pending: List<Run>,
  // Every run before this is settled.
  cursor: Cursor<width>,
  first_rank: Size,
  positions: List<u32>,
  // The run of each lane's last settled item.
  last_runs: [Size?; width] = [none; width],
  // No run from this one on has a settled item, unless it's before the cursor.
  untouched: Size = 0,
  reserved_count: Int = 0,
  // For proofs: the tail's runs, the positions above it, those of all that's settled, and the round
  // that the latest pass missed.
  cut: ProofOnly<Cut>,
  head: ProofOnly<List<Int>>,
  places: ProofOnly<List<Int>>,
  round: ProofOnly<Round>,
}

// Settles the feed to the end of the missed round, with the due sellers in its last open slots.
// Returns false if they don't fit, and then `due` has all of them.
fn Repair.promote<K: Equal, width>(edit self, edit due: List<Item>, rounds_left: Int) -> Bool {
  spec round = old @round
  proved require @has_drafted(due, rounds_left), rounds_left > 0

  claim @has_same_tail(old self)
  claim if result {
    due.size == 0 and round.end() > 0 and @can_go_on(round.end(), rounds_left - 1)
  } else {
    are_most_crowded(ranks_of(due), @cut.sellers, rounds_left) and due.size > round.end()
  }

  proof settling.round_is_inside(round)
  round_end = @size - (rounds_left - 1) * @distance
  (start, end) = (max(round_end - @distance, 0), round_end - @reserved_count)
  if end <= start {
    proof top_round_is_crowded(round, ranks_of(due), end)
    return false
  }

  picks = @settle_above(start)

  // The due sellers take the open slots from `due_start` on. A pick that loses its slot may be due
  // as well, and then takes the slot from another.
  var due_start = end
  while end - due_start < due.size {
    invariant start <= due_start <= end, end - due_start <= due.size
    invariant round.has_due(ranks_of(due), due_start), are_in_runs(due, @cut)

    if due_start == start {
      proof if round_end >= @distance { settling.due_items_fit(round, ranks_of(due)) }
      proof top_round_is_crowded(round, ranks_of(due), due_start)
      return false
    }

    due_start -= 1
    spec before = due
    proof pick_is_listed(round, @cut, picks, due_start)
    proof if picks[due_start % @distance] is some(item) { first_pending_is(self, item, start) }
    if picks[due_start % @distance] is some(item)
        and @items_left(item.run, proof_only(item.rank)) == rounds_left {
      due.push(item)
    }

    proof one_more_slot_is_taken(round, before, due, due_start)
  }

  for position in start..due_start {
    invariant @is_settled_above(position),
      @has_same_tail(old self),
      round.is_mended(@places, due_start, position)
    invariant @reserved_count == round.reserved

    proof pick_is_listed(round, @cut, picks, position)
    proof settling.pick_may_settle(round, @places, due_start, position)
    @settle(
      picks[position % @distance] else panic("no slot is empty until one is missed"),
      position,
    )
  }

  spec unsorted = due
  due.sort_by(item => item.rank)
  proof sorting_keeps_due(round, @cut, @places, unsorted, due, due_start)
  for position in due_start..end {
    invariant @is_settled_above(position),
      @has_same_tail(old self),
      round.is_mended(@places, due_start, position)
    invariant @reserved_count == round.reserved, due.size == end - position
    invariant are_in_runs(due, @cut), are_waiting(round, @places, due, due_start)
    invariant are_due_in_order(round, @places, due_start), is_ranked(due)

    proof some_due_seller_has_rested(round, @cut, @places, @last_runs, due, due_start, position)
    best = due.find_where(item => not @is_resting(item.run, position, end))
    proof if best is some(at) {
      due_item_may_settle(round, @cut, @places, @last_runs, due, due_start, position, at)
      better_items_are_resting(round, @cut, @places, @last_runs, due, due_start, position, at)
    }

    @settle(due.remove(best else panic("some due seller has rested")), position)
  }

  @reserved_count += end - due_start
  for position in end..round_end {
    invariant @is_settled_above(position),
      @has_same_tail(old self),
      round.is_mended(@places, due_start, position)
    invariant @reserved_count == round_end - due_start, are_waiting(round, @places, due, due_start)
    invariant are_due_in_order(round, @places, due_start)

    proof pick_is_listed(round, @cut, picks, position)
    proof settling.pick_may_settle(round, @places, due_start, position)
    proof reserved_pick_keeps_order(round, @places, due_start, position)
    @settle(picks[position % @distance] else panic("a reserved lane is full"), position)
  }

  proof settling.mended_round_leaves_room(round, @places, due_start)
  proof fairness.mended_round_is_fair(round, @places, due_start)
  true
}

// Has the open lanes pick again from `position`, and finds the next round that's missed.
fn Repair.pick_again<K: Equal + Copy, width>(
  edit self,
  edit lanes: Lanes<K, width>,
  position: Int,
  edit due: List<Item>,
) -> Int {
  spec rounds = old @round.rounds - 1
  proved require @can_go_on(position, rounds), position > 0, due.size == 0
  proved require lanes.is_idle(), lanes.distance == @distance

  claim @has_drafted(due, result) and 0 <= result <= rounds and @has_same_feed(old self)
  claim lanes.is_idle() and lanes.distance == @distance

  if position == @size { return 0 }

  proof last_runs_are_owners(@cut, @places, @last_runs, @distance, position)
  first_owner = @last_runs[0] else panic("the top position is settled")
  for lane in 0..@distance {
    lanes.set_owner(lane, @sellers[@last_runs[lane] else first_owner])
  }

  // When every seller is due, the one that's left can only keep to its lane anyway.
  open_count = max(@distance - @reserved_count, 1)
  spec before = self
  proof next_pass_starts_right(self, position, rounds, lanes.owners)
  lanes.restart(position, @cursor.run, open_count, proof_only(@next_pass(position)))
  proof picking.start_keeps_to_board(lanes, @sellers, @pending)
  lanes.advance(@sellers, edit @pending, () => {})
  var bottom = Cursor { run: @runs.size, rank: @size, fronts: @cursor.fronts }
  lanes.finish(edit @pending, edit bottom.fronts)
  spec board = lanes.pass.board
  proof pass_is_drafted(before, self, position, rounds, board)
  rounds_left = bottom.back_to_missed_round(lanes, @sellers, @runs, @pending, @cursor.run, edit due)
  @round = proof_only(
    Round { board, rounds: rounds_left, reserved: @reserved_count, rounds_at_top: rounds }
  )
  proof search_finds_round(@round, @cut, bottom, due)
  @settle_before(bottom)
  prove rounds_left > 0 or @places == board.positions
  rounds_left
}

// Settles the lanes' picks above `end`, and returns each lane's next pick.
fn Repair.settle_above<K: Equal, width>(edit self, end: Int) -> [Item?; width] {
  spec board = old @round.board
  proved require @follows_board(), board.top <= end <= @size
  proved require every lane in 0..@distance { board.fronts[lane] >= end }
  proved require every rank in 0..@cursor.rank {
    board.positions[rank] < max(board.top, end - @distance)
  }

  claim @is_settled_above(end)
    and @has_same_tail(old self)
    and @reserved_count == old @reserved_count
  claim takes_from(@places, board, @size, end) and are_picks(result, board, @cut, end, @size)

  var picks: [Item?; width] = [none; width], found = 0, rank = @cursor.rank
  spec var fronts: [Int] = @cursor.fronts
  spec var next_run: Int = @cursor.run
  proof settling_starts_right(self, end, picks)
  for run in @cursor.run..@runs.size {
    invariant @has_same_tail(old self),
      @reserved_count == old @reserved_count,
      rank == @cut.starts[run]
    invariant next_run == run, @cursor.run == old @cursor.run, @is_settling(end, run, fronts)
    invariant are_picks(picks, board, @cut, end, rank),
      found == picks[..@distance].count(pick => pick is not none)

    spec before = self
    proof step_on(board, @cut, @pending, run, run, fronts)
    rank += @runs[run].size()
    lane = @pending[run].lane()
    var left: Int = @pending[run].size(), front = @cursor.fronts[lane]
    spec count = left
    while left > 0 and front < end {
      invariant 0 <= left <= count, front == before.cursor.fronts[lane] + (count - left) * @distance
      invariant left == count or front < end + @distance
      invariant @has_written(before, rank - count, rank - left)
      invariant @last_runs[..]
        == if left == count {
          before.last_runs[..]
        } else {
          before.last_runs[..].with_item_at(lane, run)
        }

      prove front == board.positions[rank - left]
      @positions[rank - left - @first_rank] = u32(front)
      @places = proof_only(@places.with_item_at(rank - left, front))
      @last_runs[lane] = run
      front += @distance
      left -= 1
    }

    @untouched = max(@untouched, run + 1)
    @pending[run] = Run(left, lane)
    @cursor.fronts[lane] = front
    proof run_is_settled_above(before, self, end, run, fronts, left)
    spec fronts = fronts.with_item_at(lane, fronts[lane] + count * @distance)
    spec next_run = run + 1
    if left > 0 and picks[lane] is none {
      picks[lane] = Item { run, rank: rank - left }
      found += 1
      if found == @distance { break }
    }
  }

  proof settling_ends_right(self, end, next_run, fronts, picks)
  picks
}

// Settles all that's left of the runs before `end`, and moves the cursor there.
fn Repair.settle_before<K: Equal, width>(edit self, end: Cursor<width>) {
  spec board = old @round.board
  proved require @follows_board(), end.is_on(board, @cut), @cursor.run <= end.run
  proved require every rank in 0..end.rank { board.positions[rank] < @size }

  claim @follows_board() and @has_same_tail(old self) and @reserved_count == old @reserved_count
  claim @cursor == end

  // Whole rows are quicker to write, but they'd overwrite any later items that are settled.
  while @cursor.run < min(@untouched, end.run) {
    invariant @has_moved_on(old self, @cursor.rank)
      and @cursor.run <= end.run
      and @cursor.is_on(board, @cut)

    spec (before, fronts) = (self, @cursor.fronts[..])
    run = @pending[@cursor.run]
    proof step_on(board, @cut, @pending, (old self).cursor.run, @cursor.run, fronts)
    @cursor.rank += @runs[@cursor.run].size()
    @cursor.run += 1
    for rank in @cursor.rank - run.size()..@cursor.rank {
      invariant @has_moved_on(old self, rank),
        @cursor.run == before.cursor.run + 1,
        @cursor.rank == @cut.starts[@cursor.run]
      invariant @cursor.fronts[..] == fronts.with_item_at(
        run.lane(),
        fronts[run.lane()] + (rank - (@cursor.rank - run.size())) * @distance,
      )

      prove @cursor.fronts[run.lane()] == board.positions[rank]
      @positions[rank - @first_rank] = u32(@cursor.fronts[run.lane()])
      @cursor.fronts[run.lane()] += @distance
    }
  }

  if @cursor.run < end.run {
    var fronts = [u32(0); max_lanes]
    proof fronts_are_inside(board, @cursor.fronts, @cursor.rank)
    for lane in 0..width {
      invariant every other in 0..lane { fronts[other] == @cursor.fronts[other] }

      fronts[lane] = u32(@cursor.fronts[lane])
    }

    proof later_runs_are_whole(old self, @cursor.run, end.run)
    _ = feed_runs.list_positions(
      @pending[@cursor.run..end.run],
      @distance,
      edit fronts,
      edit @positions[@cursor.rank - @first_rank..],
      proof_only(@cut.starts[@cursor.run..end.run + 1]),
      proof_only(@round.board),
    )
  }

  @cursor = end
  @places = proof_only(taken_from(@round.board, end.rank))
  proof moving_on_follows_board(old self, self)
}

fn Repair.settle<K: Equal, width>(edit self, item: Item, position: Int) {
  proved require @is_settled_above(position), is_in_run(item, @cut), position < @size
  proved require may_settle(@places, @cut.sellers, @distance, item.rank, position)

  claim @is_settled_above(position + 1)
    and @has_same_tail(old self)
    and @reserved_count == old @reserved_count
  claim @places == (old @places).with_item_at(item.rank, position)

  proof first_pending_is(self, item, position)
  proof settling.one_more_is_settled(@places, @cut.sellers, @distance, item.rank, position)
  lane = position % @distance
  @positions[item.rank - @first_rank] = u32(position)
  @pending[item.run] = Run(@pending[item.run].size() - 1)
  @untouched = max(@untouched, item.run + 1)
  @last_runs[lane] = item.run
  @cursor.fronts[lane] = position + @distance
  @places = proof_only(@places.with_item_at(item.rank, position))
  proof one_more_is_remembered(
    @cut,
    old @places,
    old @last_runs,
    @last_runs,
    @distance,
    item,
    position,
  )
}

// How many items a run's seller has left, if that's its first pending run.
simd fn Repair.items_left<K: Equal, width>(self, first_run: Size, rank: ProofOnly<Int>) -> Int {
  proved require @is_consistent() and @is_first_pending(first_run, rank)

  claim result == left_from(@cut.sellers, rank)

  var count = 0
  for run in first_run..@pending.size {
    invariant count
      == left_from(@cut.sellers, rank)
        - count_from(@cut.sellers, @cut.sellers[rank], max(rank, @cut.starts[run]))

    proof run_is_counted(self, first_run, rank, run)
    count += if @sellers[run] == @sellers[first_run] { @pending[run].size() } else { 0 }
  }

  count
}

// Whether a run's seller took a later slot than this position's, in the round before.
fn Repair.is_resting<K: Equal, width>(self, run: Size, position: Int, end: Int) -> Bool {
  proved require @is_consistent(), run < @runs.size, 0 <= position < end <= @size

  claim result == took_later_slot(@cut, @last_runs, @distance, @cut.seller(run), position, end)

  for later in position + 1..end {
    proof lane_is_remainder(later, @distance)
    if @last_runs[later % @distance] is some(last) and @sellers[last] == @sellers[run] {
      return true
    }
  }

  false
}
