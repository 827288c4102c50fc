// What's true of a Repair between its steps. It's either following the latest pass's board, or is
// settled down to some position.

part of promotion

spec fn Repair.has_shape(self) -> Bool {
  @distance <= width <= max_lanes
    and @size == @cut.sellers.size == @places.size
    and @size <= feed_runs.max_narrow_items
    and @cut.starts.size == @runs.size + 1
    and @pending.size == @runs.size == @sellers.size
    and @first_rank == @cut.starts[0] == @head.size
    and @cut.starts[@runs.size] == @size
    and @positions.size == @size - @first_rank + row_size
    and @cursor.run <= @runs.size
    and @first_rank <= @cursor.rank <= @size
    and @cursor.rank == @cut.starts[@cursor.run]
    and (every lane in @distance..width { @cursor.fronts[lane] == 0 })
    and every last in @last_runs {
      if last is some(run) { run < @runs.size }
    }
}

spec fn Repair.has_runs<K: Equal, width>(self) -> Bool {
  @cut.is_sound() and @cut.has_sellers(@sellers) and @cut.has_sizes(@runs, 63 / @distance)
}

// The real fields agree with `places`.
spec fn Repair.is_consistent<K: Equal, width>(self) -> Bool {
  @has_shape()
    and @has_runs()
    and @head.is_prefix_of(@places)
    and (every rank in 0..@cursor.rank { @places[rank] >= 0 })
    and (every rank in @first_rank..@size {
      @places[rank] < 0 or @positions[rank - @first_rank] == @places[rank]
    })
    and every run in @cursor.run..@runs.size {
      (start, end, left) = (@cut.starts[run], @cut.starts[run + 1], @pending[run].size())
      left <= end - start
        and @pending[run].lane() < @distance
        and (run < @untouched or left == end - start)
        and every rank in start..end { (@places[rank] < 0) == (rank >= end - left) }
    }
}

spec fn Repair.has_same_feed(self, before: Repair<K, width>) -> Bool {
  @distance == before.distance
    and @size == before.size
    and @first_rank == before.first_rank
    and identical(@sellers, before.sellers)
    and @runs == before.runs
    and @cut == before.cut
    and @head == before.head
}

spec fn Repair.has_same_tail(self, before: Repair<K, width>) -> Bool {
  @has_same_feed(before) and @round == before.round
}

// `last_runs` has the sellers of the last round above `end`, and nothing for a lane that's unused.
spec fn remembers(last_runs: [Size?], cut: Cut, places: [Int], distance: Int, end: Int) -> Bool {
  opaque

  1 <= distance <= last_runs.size
    and places.size == cut.sellers.size
    and (every lane in max(end, 0)..distance { last_runs[lane] is none })
    and every rank in 0..places.size {
      if max(end - distance, 0) <= places[rank] < end {
        last_runs[lane_of(places[rank], distance)] is some(run)
          and cut.seller(run) == cut.sellers[rank]
      }
    }
}

spec fn Repair.is_settled_above<K: Equal, width>(self, end: Int) -> Bool {
  @is_consistent()
    and 0 <= end <= @size
    and is_settled(@places, @cut.sellers, @distance, end)
    and remembers(@last_runs, @cut, @places, @distance, end)
    and every lane in 0..@distance { @cursor.fronts[lane] == slot_in(lane, end, @distance) }
}

spec fn Repair.can_go_on<K: Equal, width>(self, end: Int, rounds: Int) -> Bool {
  @is_settled_above(end)
    and is_fair(@places, @cut.sellers, @distance, end)
    and rounds >= 0
    and leaves_room(@places, @cut.sellers, @distance, end, rounds, @reserved_count)
}

// The runs before the cursor are settled where the board put them, and the others are in its lanes.
spec fn Repair.follows_board<K: Equal, width>(self) -> Bool {
  board = @round.board
  @is_consistent()
    and board.is_complete()
    and board.sellers == @cut.sellers
    and board.distance == @distance
    and @cursor.is_on(board, @cut)
    and are_on_board(@pending, @cut.starts, @cursor.run, board)
    and takes_from(@places, board, @cursor.rank, boards.far)
    and remembers(@last_runs, @cut, @places, @distance, board.top)
}

// Either all is settled, or these items miss the round with this many left.
spec fn Repair.has_drafted<K: Equal, width>(self, due: [Item], rounds: Int) -> Bool {
  if rounds <= 0 {
    return @is_consistent()
      and is_reordering(@places)
      and keeps_apart(@places, @cut.sellers, @distance)
      and is_fair(@places, @cut.sellers, @distance, @size)
  }

  @follows_board()
    and @round.rounds == rounds
    and @round.reserved == @reserved_count
    and is_found(@round, @cut, due, @cursor.rank)
}

spec fn is_found(round: Round, cut: Cut, due: [Item], seen: Int) -> Bool {
  board = round.board
  round.is_missed()
    and starts_fairly(board)
    and due.size >= 1
    and round.has_due(ranks_of(due), round.open_end())
    and are_in_runs(due, cut)
    and seen <= board.positions.size
    and every rank in 0..seen {
      board.positions[rank] < max(board.top, round.start() - board.distance)
    }
}

proof fn search_finds_round<width>(round: Round, cut: Cut, cursor: Cursor<width>, due: [Item]) {
  spec board = round.board

  require is_on_course(board, round.rounds_at_top, round.reserved),
    cursor.has_found(board, cut, due, round.rounds),
    starts_fairly(board)

  claim round.rounds >= 0
    and every rank in 0..cursor.rank { board.positions[rank] < board.sellers.size }
  claim if round.rounds == 0 {
    is_reordering(board.positions)
      and keeps_apart(board.positions, board.sellers, board.distance)
      and is_fair(board.positions, board.sellers, board.distance, board.sellers.size)
  } else {
    is_found(round, cut, due, cursor.rank)
      and (board.top == 0 or round.rounds <= round.rounds_at_top)
  }

  if round.rounds == 0 {
    settling.board_that_fits(board)
    fairness.board_that_fits_is_fair(board, round.rounds_at_top, round.reserved)
  } else {
    missing_are_due(round, cut, due, cursor.run)
  }
}

proof fn repair_starts_right<K: Equal, width>(
  repair: Repair<K, width>,
  cut: Cut,
  sellers: [K],
  runs: [Run],
  first_run: Size,
  found: [Item],
  due: [Item],
) {
  spec round = repair.round
  spec board = round.board
  spec cursor = Cursor { ..repair.cursor, run: first_run }

  require board.top == 0,
    board.spares_spaced(),
    is_searchable(board, cut, runs, runs, 0),
    cut.has_sellers(sellers)
  require cursor.is_on(board, cut),
    cursor.has_found(board, cut, found, round.rounds),
    width <= max_lanes
  require round.reserved == 0,
    round.rounds_at_top == 0,
    repair.reserved_count == 0,
    repair.distance == board.distance
  require repair.size == cut.sellers.size, repair.first_rank == cursor.rank, repair.cursor.run == 0
  require repair.sellers == sellers[first_run..],
    repair.runs == runs[first_run..],
    repair.pending == repair.runs
  require repair.positions.size == repair.size - cursor.rank + row_size,
    every last in repair.last_runs { last is none }
  require repair.cut == Cut { ..cut, starts: cut.starts[first_run..] }
  require repair.head == board.positions[..cursor.rank],
    repair.places == taken_from(board, cursor.rank)
  require due.size == found.size,
    every at in 0..due.size {
      due[at].rank == found[at].rank and due[at].run == found[at].run - first_run
    }

  claim repair.has_drafted(due, round.rounds)
  claim if is_spaced(cut.sellers, board.distance) {
    round.rounds == 0 and is_unmoved(board.positions)
  }

  first_pass_is_on_course(board)
  fairness.first_pass_starts_fairly(board)
  search_finds_round(round, cut, cursor, found)
  tail_is_cut(cut, sellers, runs, 63 / board.distance, first_run)
  prove repair.has_shape()
  prove every run in 0..repair.runs.size {
    board.has_run(
      repair.cut.starts[run],
      repair.cut.starts[run + 1],
      repair.runs[run].size(),
      repair.runs[run].lane(),
    )
  }

  prove repair.is_consistent()
  prove ranks_of(due) == ranks_of(found)
  if round.rounds == 0 { prove repair.places == board.positions }
  if is_spaced(cut.sellers, board.distance) {
    if round.rounds > 0 {
      lateness.late_seller_owns_late_lane(board, found[0].rank)
      boards.last_is_held(board, lateness.last_lane(board, found[0].rank))
    }
  }
}

proof fn tail_is_cut<K: Exact + Equal>(
  cut: Cut,
  sellers: [K],
  runs: [Run],
  longest: Int,
  first_run: Int,
) {
  require cut.is_sound(),
    cut.has_sellers(sellers),
    cut.has_sizes(runs, longest),
    0 <= first_run <= runs.size

  spec tail = Cut { ..cut, starts: cut.starts[first_run..] }
  claim tail.is_sound()
    and tail.has_sellers(sellers[first_run..])
    and tail.has_sizes(runs[first_run..], longest)
}

// Each lane's pick is its item in the round from `end`, if that's before `seen`.
spec fn are_picks(picks: [Item?], board: Board, cut: Cut, end: Int, seen: Int) -> Bool {
  board.has_shape() and board.distance <= picks.size and every lane in 0..board.distance {
    rank = item_at(board.positions, slot_in(lane, end, board.distance))
    if picks[lane] is some(item) {
      item.rank == rank < seen and is_in_run(item, cut)
    } else {
      not (0 <= rank < seen)
    }
  }
}

proof fn pick_is_listed(round: Round, cut: Cut, picks: [Item?], position: Int) {
  spec board = round.board

  require round.is_missed(), are_picks(picks, board, cut, round.start(), board.sellers.size)
  require round.start() <= position < round.end()

  claim picks[position % board.distance] is some(item)
    and is_in_run(item, cut)
    and item.rank == item_at(board.positions, position)
    and every above in 0..item.rank {
      board.sellers[above] != board.sellers[item.rank] or board.positions[above] < round.start()
    }

  settling.round_is_inside(round)
  boards.no_gap_at(board, position)
}

proof fn one_more_slot_is_taken(round: Round, before: [Item], due: [Item], due_start: Int) {
  spec board = round.board
  spec rank = item_at(board.positions, due_start)

  require round.is_missed(),
    round.has_due(ranks_of(before), due_start + 1),
    rank >= 0,
    0 <= due_start < round.open_end()
  require if left_from(board.sellers, rank) == round.rounds {
    due.size == before.size + 1 and before.is_prefix_of(due) and due[before.size].rank == rank
  } else {
    due == before
  }

  claim round.has_due(ranks_of(due), due_start)

  prove due == before or ranks_of(due) == ranks_of(before) + [rank]
}

// `due` has each due item that isn't settled, once.
spec fn are_waiting(round: Round, places: [Int], due: [Item], due_start: Int) -> Bool {
  places.size == round.board.positions.size
    and (every later in 0..due.size {
      round.is_due(due[later].rank, due_start)
        and places[due[later].rank] == -1
        and every at in 0..later { due[at].rank != due[later].rank }
    })
    and every rank in 0..places.size {
      if round.is_due(rank, due_start) and places[rank] < 0 {
        any item in due { item.rank == rank }
      }
    }
}

proof fn sorting_keeps_due(
  round: Round,
  cut: Cut,
  places: [Int],
  unsorted: [Item],
  due: [Item],
  due_start: Int,
) {
  require round.is_missed(),
    round.has_due(ranks_of(unsorted), due_start),
    are_in_runs(unsorted, cut)
  require is_permutation(due, unsorted),
    round.is_mended(places, due_start, due_start),
    due_start <= round.open_end()

  claim are_in_runs(due, cut) and are_waiting(round, places, due, due_start)
  claim are_due_in_order(round, places, due_start)
}

spec fn took_later_slot(
  cut: Cut,
  last_runs: [Size?],
  distance: Int,
  seller: Int,
  position: Int,
  end: Int,
) -> Bool {
  any later in position + 1..end { seller_in_slot(cut, last_runs, distance, later) == seller }
}

spec fn seller_in_slot(cut: Cut, last_runs: [Size?], distance: Int, position: Int) -> Int? {
  lane = lane_of(position, distance)
  if 0 <= lane < last_runs.size and last_runs[lane] is some(run) { cut.seller(run) } else { none }
}

// There's one more due seller than there are later slots.
proof fn some_due_seller_has_rested(
  round: Round,
  cut: Cut,
  places: [Int],
  last_runs: [Size?],
  due: [Item],
  due_start: Int,
  position: Int,
) {
  spec end = round.open_end()
  spec distance = round.board.distance

  require are_waiting(round, places, due, due_start),
    are_in_runs(due, cut),
    due.size == end - position >= 1
  require cut.is_sound(), cut.sellers == round.board.sellers

  claim any item in due {
    not took_later_slot(cut, last_runs, distance, cut.seller(item.run), position, end)
  }

  spec resting = range_list(position + 1, end)
    .map(later => seller_in_slot(cut, last_runs, distance, later) else -1)
  prove every later in 0..due.size {
    every at in 0..later { cut.seller(due[at].run) != cut.seller(due[later].run) }
  } by {
    fewer_are_left(
      cut.sellers,
      min(due[at].rank, due[later].rank),
      max(due[at].rank, due[later].rank),
    )
  }

  if every item in due {
    took_later_slot(cut, last_runs, distance, cut.seller(item.run), position, end)
  } {
    prove every later in position + 1..end {
      resting[later - position - 1] == (seller_in_slot(cut, last_runs, distance, later) else -1)
    }

    pigeonhole(due, item => cut.seller(item.run), resting)
  }
}

proof fn due_item_may_settle(
  round: Round,
  cut: Cut,
  places: [Int],
  last_runs: [Size?],
  due: [Item],
  due_start: Int,
  position: Int,
  at: Int,
) {
  spec board = round.board

  require round.is_missed(),
    round.is_mended(places, due_start, position),
    are_waiting(round, places, due, due_start)
  require round.start() <= due_start <= position < round.open_end(),
    0 <= at < due.size,
    are_in_runs(due, cut)
  require cut.is_sound(),
    cut.sellers == board.sellers,
    remembers(last_runs, cut, places, board.distance, position)
  require not took_later_slot(
    cut,
    last_runs,
    board.distance,
    cut.seller(due[at].run),
    position,
    round.open_end(),
  )

  spec rank = due[at].rank
  spec after = places.with_item_at(rank, position)
  claim may_settle(places, board.sellers, board.distance, rank, position)
  claim round.is_mended(after, due_start, position + 1)
    and are_waiting(round, after, due.without(at), due_start)

  prove every above in 0..rank {
    if board.sellers[above] == board.sellers[rank] {
      0 <= places[above] <= position - board.distance
    }
  } by {
    settling.due_seller_is_above(round, rank, above)
    boards.lanes_repeat(places[above], places[above] + board.distance, board.distance)
  }
}

spec fn is_ranked(due: [Item]) -> Bool {
  every later in 0..due.size {
    every at in 0..later { due[at].rank <= due[later].rank }
  }
}

proof fn better_items_are_resting(
  round: Round,
  cut: Cut,
  places: [Int],
  last_runs: [Size?],
  due: [Item],
  due_start: Int,
  position: Int,
  at: Int,
) {
  spec board = round.board
  spec distance = board.distance

  require round.is_missed(),
    round.is_mended(places, due_start, position),
    are_waiting(round, places, due, due_start)
  require round.start() <= due_start <= position < round.open_end(),
    0 <= at < due.size,
    are_in_runs(due, cut)
  require cut.is_sound(),
    cut.sellers == board.sellers,
    remembers(last_runs, cut, places, distance, position)
  require is_settled(places, cut.sellers, distance, position),
    are_due_in_order(round, places, due_start),
    is_ranked(due)
  require every item in due[..at] {
    took_later_slot(cut, last_runs, distance, cut.seller(item.run), position, round.open_end())
  }

  claim are_due_in_order(round, places.with_item_at(due[at].rank, position), due_start)
    and is_ranked(due.without(at))

  settling.round_is_inside(round)
  unfold remembers(last_runs, cut, places, distance, position)
  unfold is_settled(places, cut.sellers, distance, position)
  prove every other in 0..at { fairness.is_resting(round, due[other].rank, position) } by {
    spec rank = due[other].rank
    prove due[..at][other] == due[other] and cut.seller(due[other].run) == cut.sellers[rank]
    prove every later in position + 1..round.open_end() {
      seller_in_slot(cut, last_runs, distance, later) != cut.sellers[rank]
        or fairness.is_resting(round, rank, position)
    } by {
      prove later >= distance
      boards.lanes_repeat(later - distance, later, distance)
      spec above = item_at(places, later - distance)
      prove above >= 0 and cut.sellers[above] == cut.sellers[rank] and above < rank
      prove board.positions[above] == later - distance
    }
  }

  unfold are_due_in_order(round, places, due_start)
}

proof fn reserved_pick_keeps_order(round: Round, places: [Int], due_start: Int, position: Int) {
  spec rank = item_at(round.board.positions, position)

  require are_due_in_order(round, places, due_start),
    round.open_end() <= position < round.end(),
    0 <= rank < places.size

  claim are_due_in_order(round, places.with_item_at(rank, position), due_start)
}

// The item is in this run, and neither it nor any of its seller's later ones is settled.
spec fn Repair.is_first_pending(self, run: Int, rank: Int) -> Bool {
  @has_shape()
    and @cursor.run <= run < @runs.size
    and 0 <= @cut.starts[run] <= rank < @size
    and rank < @cut.starts[run + 1]
    and rank == @cut.starts[run + 1] - @pending[run].size()
    and every later in rank..@size {
      @cut.sellers[later] != @cut.sellers[rank] or @places[later] < 0
    }
}

proof fn first_pending_is<K: Equal, width>(repair: Repair<K, width>, item: Item, end: Int) {
  spec sellers = repair.cut.sellers

  require repair.is_settled_above(end), is_in_run(item, repair.cut), repair.places[item.rank] < 0
  require every above in 0..item.rank {
    sellers[above] != sellers[item.rank] or repair.places[above] >= 0
  }

  claim repair.is_first_pending(item.run, item.rank)

  prove item.rank == repair.cut.starts[item.run] or repair.places[item.rank - 1] >= 0
}

proof fn run_is_counted<K: Equal, width>(
  repair: Repair<K, width>,
  first_run: Int,
  rank: Int,
  run: Int,
) {
  spec cut = repair.cut

  require repair.is_consistent(),
    repair.is_first_pending(first_run, rank),
    first_run <= run < repair.runs.size

  spec start = max(rank, cut.starts[run])
  claim count_from(cut.sellers, cut.sellers[rank], start)
    == count_from(cut.sellers, cut.sellers[rank], max(rank, cut.starts[run + 1]))
      + (if repair.sellers[run] == repair.sellers[first_run] {
        repair.pending[run].size()
      } else {
        0
      })

  prove rank < cut.starts[run + 1] and (run == first_run or rank < cut.starts[run])
  if cut.seller(run) == cut.sellers[rank] {
    counts_all(cut.sellers, cut.sellers[rank], start, cut.starts[run + 1])
  } else {
    counts_skip(cut.sellers, cut.sellers[rank], start, cut.starts[run + 1])
  }
}

proof fn counts_all(sellers: [Int], seller: Int, start: Int, end: Int) {
  require 0 <= start <= end <= sellers.size, every rank in start..end { sellers[rank] == seller }
  decreases end - start

  claim count_from(sellers, seller, start) == count_from(sellers, seller, end) + end - start

  if start < end { counts_all(sellers, seller, start + 1, end) }
}

proof fn one_more_is_remembered(
  cut: Cut,
  places: [Int],
  before: [Size?],
  last_runs: [Size?],
  distance: Int,
  item: Item,
  position: Int,
) {
  require cut.is_sound(),
    is_in_run(item, cut),
    is_settled(places, cut.sellers, distance, position),
    position >= 0
  require remembers(before, cut, places, distance, position),
    2 <= distance <= before.size,
    item.rank < places.size
  require last_runs == before.with_item_at(lane_of(position, distance), item.run)

  claim remembers(last_runs, cut, places.with_item_at(item.rank, position), distance, position + 1)
  claim every lane in 0..distance {
    slot_in(lane, position + 1, distance)
      == if lane == lane_of(position, distance) {
        position + distance
      } else {
        slot_in(lane, position, distance)
      }
  }
}

// The runs before `run` have been settled above `end`. `fronts` are the board's at that run.
spec fn Repair.is_settling<K: Equal, width>(self, end: Int, run: Int, fronts: [Int]) -> Bool {
  board = @round.board
  @is_consistent()
    and board.is_complete()
    and board.sellers == @cut.sellers
    and board.distance == @distance
    and board.top <= end <= @size
    and @cursor.run <= run <= @runs.size
    and board.had_fronts(fronts, @cut.starts[run])
    and are_on_board(@pending, @cut.starts, run, board)
    and takes_from(@places, board, @cut.starts[run], end)
    and remembers(@last_runs, @cut, @places, @distance, end)
    and every lane in 0..@distance {
      @cursor.fronts[lane] == min(fronts[lane], slot_in(lane, end, @distance))
    }
}

proof fn settling_starts_right<K: Equal, width>(
  repair: Repair<K, width>,
  end: Int,
  picks: [Item?],
) {
  spec board = repair.round.board

  require repair.follows_board(),
    board.top <= end <= repair.size,
    picks.size == width,
    every pick in picks { pick is none }
  require every rank in 0..repair.cursor.rank {
    board.positions[rank] < max(board.top, end - repair.distance)
  }

  claim repair.is_settling(end, repair.cursor.run, repair.cursor.fronts)
  claim are_picks(picks, board, repair.cut, end, repair.cursor.rank)
  claim picks[..repair.distance].count(pick => pick is not none) == 0

  prove every lane in 0..repair.distance {
    repair.cursor.fronts[lane] <= slot_in(lane, end, repair.distance)
  } by {
    boards.no_gap_at(board, slot_in(lane, end, repair.distance))
  }
}

proof fn step_on(board: Board, cut: Cut, pending: [Run], first_run: Int, run: Int, fronts: [Int]) {
  require board.is_complete(),
    are_on_board(pending, cut.starts, first_run, board),
    first_run <= run < pending.size
  require board.had_fronts(fronts, cut.starts[run])

  spec (lane, count) = (pending[run].lane(), pending[run].size())
  spec end = cut.starts[run + 1]
  claim board.has_run(cut.starts[run], end, count, lane) and 0 <= fronts[lane] < boards.far
  claim board.had_fronts(fronts.with_item_at(lane, fronts[lane] + count * board.distance), end)
  claim every rank in end - count..end {
    board.positions[rank] == fronts[lane] + (rank - (end - count)) * board.distance
  }

  spec after = fronts.with_item_at(lane, fronts[lane] + count * board.distance)
  run_moves_front(board, fronts, after, cut.starts[run], end, count, lane)
}

// Only the items from `start` to `end` have been settled since `before`, where the board has them.
spec fn Repair.has_written(self, before: Repair<K, width>, start: Int, end: Int) -> Bool {
  board = @round.board
  @has_same_tail(before)
    and @positions.size == before.positions.size
    and @places.size == before.places.size == board.positions.size
    and (every rank in 0..@places.size {
      @places[rank] == if start <= rank < end { board.positions[rank] } else { before.places[rank] }
    })
    and every at in 0..@positions.size {
      rank = @first_rank + at
      @positions[at]
        == if start <= rank < min(end, @places.size) {
          board.positions[rank]
        } else {
          before.positions[at]
        }
    }
}

proof fn run_is_settled_above<K: Equal, width>(
  before: Repair<K, width>,
  after: Repair<K, width>,
  end: Int,
  run: Size,
  fronts: [Int],
  left: Int,
) {
  spec board = before.round.board
  spec distance = before.distance

  require before.is_settling(end, run, fronts), run < before.runs.size

  spec (lane, count) = (before.pending[run].lane(), before.pending[run].size())
  spec stop = before.cut.starts[run + 1]
  spec front = before.cursor.fronts[lane] + (count - left) * distance

  require 0 <= left <= count, left == 0 or front >= end, left == count or front < end + distance
  require after.has_written(before, stop - count, stop - left),
    after.untouched == max(before.untouched, run + 1)
  require after.pending == before.pending.with_item_at(run, after.pending[run])
  require after.pending[run].size() == left, after.pending[run].lane() == lane
  require after.cursor.run == before.cursor.run, after.cursor.rank == before.cursor.rank
  require after.cursor.fronts[..] == before.cursor.fronts[..].with_item_at(lane, front)
  require after.last_runs[..]
    == if left == count {
      before.last_runs[..]
    } else {
      before.last_runs[..].with_item_at(lane, run)
    }

  claim after.is_settling(end, run + 1, fronts.with_item_at(lane, fronts[lane] + count * distance))
  claim every other in 0..distance {
    rank = item_at(board.positions, slot_in(other, end, distance))
    if other == lane and left > 0 {
      0 <= rank < before.cut.starts[run] or rank == stop - left
    } else {
      not (before.cut.starts[run] <= rank < stop)
    }
  }

  step_on(board, before.cut, before.pending, run, run, fronts)
  run_is_cut_at(board, stop, count, lane, fronts[lane], end, left)
  spec slot = slot_in(lane, end, distance)
  if fronts[lane] <= slot and left > 0 { boards.positions_differ(board, stop - left) }

  prove after.has_shape()
  prove takes_from(after.places, board, stop, end)
  prove after.is_consistent()
  prove remembers(after.last_runs, after.cut, after.places, distance, end)
}

// Of a run's items, which are a round apart from `first` on, just the last `left` are from `end`
// on.
proof fn run_is_cut_at(
  board: Board,
  stop: Int,
  count: Int,
  lane: Int,
  first: Int,
  end: Int,
  left: Int,
) {
  spec distance = board.distance
  spec slot = slot_in(lane, end, distance)
  spec front = min(first, slot) + (count - left) * distance

  require board.has_shape(),
    0 <= left <= count <= stop <= board.positions.size,
    lane_of(first, distance) == lane
  require every rank in stop - count..stop {
    board.positions[rank] == first + (rank - (stop - count)) * distance
  }

  require left == 0 or front >= end, left == count or front < end + distance

  claim front == min(first + count * distance, slot) and (left == count or first < end)
  claim every rank in stop - count..stop { (board.positions[rank] < end) == (rank < stop - left) }

  claim left == 0 or first > slot or board.positions[stop - left] == slot

  boards.lane_after_rounds(min(first, slot), count - left, distance)
}

proof fn settling_ends_right<K: Equal, width>(
  repair: Repair<K, width>,
  end: Int,
  run: Int,
  fronts: [Int],
  picks: [Item?],
) {
  spec board = repair.round.board
  spec distance = repair.distance

  require repair.is_settling(end, run, fronts),
    are_picks(picks, board, repair.cut, end, repair.cut.starts[run])
  require every lane in 0..distance { board.fronts[lane] >= end }
  require run == repair.runs.size or picks[..distance].count(pick => pick is not none) == distance

  claim repair.is_settled_above(end) and takes_from(repair.places, board, repair.size, end)
  claim are_picks(picks, board, repair.cut, end, repair.size)

  if run < repair.runs.size { all_are_picked(picks[..distance]) }
  prove every lane in 0..distance { fronts[lane] >= end } by {
    if run == repair.runs.size { boards.no_gap_at(board, fronts[lane]) }
  }

  settling.board_is_settled_above(board, repair.places, end)
}

proof fn all_are_picked(picks: [Item?]) {
  require picks.count(pick => pick is not none) == picks.size

  claim every pick in picks { pick is not none }

  if picks.size > 0 { all_are_picked(picks[..picks.size - 1]) }
}

// Only `positions` and the cursor have changed, and the items before `seen` are written.
spec fn Repair.has_moved_on(self, before: Repair<K, width>, seen: Int) -> Bool {
  board = @round.board
  @has_same_tail(before)
    and @reserved_count == before.reserved_count
    and @untouched == before.untouched
    and @pending == before.pending
    and @last_runs == before.last_runs
    and @places == before.places
    and @positions.size == before.positions.size
    and @cursor.run >= before.cursor.run
    and @places.size == board.positions.size
    and @places.size <= @first_rank + @positions.size
    and every rank in @first_rank..@places.size {
      if rank < seen or @places[rank] >= 0 {
        @positions[rank - @first_rank] == board.positions[rank]
      }
    }
}

proof fn fronts_are_inside(board: Board, fronts: [Int], seen: Int) {
  require board.is_complete(),
    are_fronts(fronts, board, seen),
    every rank in 0..seen { board.positions[rank] < board.sellers.size }

  claim every lane in 0..fronts.size {
    0 <= fronts[lane] < board.sellers.size + board.distance
  } by {
    boards.lanes_repeat(fronts[lane] - board.distance, fronts[lane], board.distance)
  }
}

proof fn later_runs_are_whole<K: Equal, width>(
  repair: Repair<K, width>,
  first_run: Int,
  end_run: Int,
) {
  spec starts = repair.cut.starts

  require repair.follows_board(),
    max(repair.cursor.run, repair.untouched) <= first_run < end_run <= repair.runs.size

  spec runs = repair.pending[first_run..end_run]
  spec some_starts = starts[first_run..end_run + 1]
  claim are_on_board(runs, some_starts, 0, repair.round.board)
  claim every run in 0..runs.size {
    some_starts[run + 1] - some_starts[run] == runs[run].size() >= 1
      and some_starts[run + 1] <= starts[end_run]
  }

  claim every rank in starts[first_run]..repair.size { repair.places[rank] < 0 } by {
    prove first_run <= repair.cut.run_of(rank)
  }
}

proof fn moving_on_follows_board<K: Equal, width>(
  before: Repair<K, width>,
  after: Repair<K, width>,
) {
  spec board = before.round.board
  spec moved = Repair { ..after, places: before.places }

  require before.follows_board(),
    moved.has_moved_on(before, after.cursor.rank),
    after.cursor.is_on(board, before.cut)
  require after.places == taken_from(board, after.cursor.rank)

  claim after.follows_board()

  prove after.has_shape()
  prove after.is_consistent()
}

proof fn last_runs_are_owners(
  cut: Cut,
  places: [Int],
  last_runs: [Size?],
  distance: Int,
  end: Int,
) {
  require is_settled(places, cut.sellers, distance, end),
    remembers(last_runs, cut, places, distance, end)
  require 2 <= distance <= last_runs.size, end > 0

  claim every lane in 0..distance {
    slot = slot_in(lane, end, distance)
    rank = item_at(places, slot - distance)
    (slot >= distance) == (lane < end)
      and if last_runs[lane] is some(run) {
        lane < end and 0 <= rank < cut.sellers.size and cut.seller(run) == cut.sellers[rank]
      } else {
        lane >= end
      }
  }
}

spec fn Repair.next_pass(self, top: Int) -> Pass {
  open_count = max(@distance - @reserved_count, 1)
  board = settling.board_below(@places, @cut.sellers, @distance, top, @cursor.rank, open_count)
  owner_runs = @last_runs[..min(@distance, width)].map(last => Int(last else 0))
  Pass.new(board, @cut.starts, @cursor.run, owner_runs)
}

proof fn next_pass_starts_right<K: Equal, width>(
  repair: Repair<K, width>,
  top: Int,
  rounds: Int,
  owners: [K],
) {
  require repair.can_go_on(top, rounds), top > 0, owners.size == width
  require repair.last_runs[0] is some(first) and every lane in 0..repair.distance {
    owners[lane] == repair.sellers[repair.last_runs[lane] else first]
  }

  spec pass = repair.next_pass(top)
  spec open_count = max(repair.distance - repair.reserved_count, 1)
  claim pass.starts_at(top, repair.cursor.run, open_count)
    and pass.has_owners(owners, repair.sellers)
  claim every run in repair.cursor.run..repair.runs.size {
    repair.pending[run].size() * repair.distance <= 63
  } by {
    prove repair.pending[run].size() <= 63 / repair.distance
  }

  settling.board_below_is_sound(
    repair.places, repair.cut.sellers, repair.distance, top, repair.cursor.rank, open_count,
  )
  last_runs_are_owners(repair.cut, repair.places, repair.last_runs, repair.distance, top)
}

proof fn pass_is_drafted<K: Equal, width>(
  before: Repair<K, width>,
  after: Repair<K, width>,
  top: Int,
  rounds: Int,
  board: Board,
) {
  require before.can_go_on(top, rounds),
    top > 0,
    board.is_complete(),
    board.continues(before.next_pass(top).board)
  require identical(after, Repair { ..before, pending: after.pending })
  require have_same_sizes(after.pending, before.pending, before.cursor.run)
  require are_on_board(after.pending, before.cut.starts, before.cursor.run, board)

  claim is_on_course(board, rounds, before.reserved_count) and starts_fairly(board)
  claim is_searchable(board, after.cut, after.runs, after.pending, after.cursor.run)
  claim after.is_consistent() and after.cursor.is_on(board, after.cut) and board.top == top
  claim takes_from(after.places, board, after.cursor.rank, boards.far)

  prove every rank in 0..before.size {
    before.places[rank] == if board.positions[rank] < top { board.positions[rank] } else { -1 }
  }

  prove taken_from(board, 0) == before.places

  lateness.on_course_is_orderly(board, rounds, before.reserved_count)
}
