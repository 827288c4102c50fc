// Why the search up from the bottom finds the first missed round, and everyone who misses it.

part of promotion

spec fn ranks_of(items: [Item]) -> [Int] { items.map(item => Int(item.rank)) }

spec fn is_in_run(item: Item, cut: Cut) -> Bool {
  item.run + 1 < cut.starts.size and cut.starts[item.run] <= item.rank < cut.starts[item.run + 1]
}

spec fn are_in_runs(items: [Item], cut: Cut) -> Bool {
  every item in items { is_in_run(item, cut) }
}

// `pending` is what the lanes placed, and everything before `top_run` was settled.
spec fn is_searchable(board: Board, cut: Cut, runs: [Run], pending: [Run], top_run: Int) -> Bool {
  is_orderly(board)
    and cut.is_sound()
    and cut.sellers == board.sellers
    and cut.has_sizes(runs, 63 / board.distance)
    and are_on_board(pending, cut.starts, top_run, board)
    and top_run <= pending.size
    and every rank in 0..cut.starts[top_run] { board.positions[rank] < board.top }
}

spec fn are_ends(fronts: [Int], board: Board) -> Bool {
  board.fronts.size <= fronts.size <= max_lanes and every lane in 0..fronts.size {
    fronts[lane] == if lane < board.fronts.size { board.fronts[lane] } else { 0 }
  }
}

spec fn are_fronts(fronts: [Int], board: Board, rank: Int) -> Bool {
  board.had_fronts(fronts, rank) and every lane in board.distance..fronts.size { fronts[lane] == 0 }
}

spec fn Cursor.is_on(self, board: Board, cut: Cut) -> Bool {
  @run < cut.starts.size and @rank == cut.starts[@run] and are_fronts(@fronts, board, @rank)
}

spec fn Cursor.has_found(self, board: Board, cut: Cut, due: [Item], rounds: Int) -> Bool {
  size = board.positions.size
  if rounds == 0 {
    return @rank == size and due.size == 0 and every position in board.positions { position < size }
  }

  are_missing(board, cut, due, rounds, @run) and @rank <= size and every rank in 0..@rank {
    board.positions[rank] < max(board.top, size - (rounds + 1) * board.distance)
  }
}

// These are all the late items that have this many left, and none has more.
spec fn are_missing(board: Board, cut: Cut, due: [Item], rounds: Int, first_run: Int) -> Bool {
  rounds >= 1
    and due.size >= 1
    and is_late_by(board, rounds)
    and are_in_runs(due, cut)
    and (every later in 0..due.size {
      is_late(board, due[later].rank)
        and left_from(board.sellers, due[later].rank) == rounds
        and due[later].run >= first_run
        and every at in 0..later { due[at].rank != due[later].rank }
    })
    and every rank in 0..board.sellers.size {
      if is_late(board, rank) and left_from(board.sellers, rank) == rounds {
        any item in due { item.rank == rank }
      }
    }
}

spec fn are_late_lanes(bits: u64, board: Board) -> Bool {
  every lane in 0..64 { has_bit(bits, lane) == is_late_lane(board, lane) }
}

proof fn search_starts_right(board: Board, fronts: [Int], late_lanes: u64) {
  require board.is_complete(), are_ends(fronts, board), are_late_lanes(late_lanes, board)

  claim are_fronts(fronts, board, board.sellers.size)
  claim if late_lanes == 0 {
    every position in board.positions { position < board.sellers.size }
  } else {
    is_late_lane(board, late_lanes.trailing_zeros())
  }
}

// Each late lane's owner is tracked, and `round_start` is the earliest of the deadlines.
spec fn are_tracked(
  board: Board,
  cut: Cut,
  deadlines: [Int],
  firsts: [Item],
  round_start: Int,
  run: Int,
) -> Bool {
  opaque

  size = board.sellers.size
  board.has_shape()
    and board.distance <= deadlines.size == firsts.size
    and 0 <= run < cut.starts.size
    and deadlines.has(round_start)
    and every lane in 0..deadlines.size {
      (deadline, first) = (deadlines[lane], firsts[lane])
      round_start <= deadline <= size
        and (deadline == size
          or (is_late_lane(board, lane) and is_in_run(first, cut) and first.run >= run))
        and if is_late_lane(board, lane) {
          tracks(board, board.owners[lane], cut.starts[run], deadline, first.rank)
        }
    }
}

proof fn nothing_is_tracked_yet(
  board: Board,
  cut: Cut,
  deadlines: [Int],
  firsts: [Item],
  run: Int,
) {
  spec size = board.sellers.size

  require board.has_shape(),
    board.distance <= deadlines.size == firsts.size,
    every deadline in deadlines { deadline == size }
  require 0 <= run < cut.starts.size, cut.starts[run] == size

  claim are_tracked(board, cut, deadlines, firsts, size, run)
}

// The last `count` items of the run are a round apart, and end at `end`.
spec fn ends_at(board: Board, cut: Cut, run: Int, count: Int, lane: Int, end: Int) -> Bool {
  0 <= run < cut.starts.size - 1
    and board.has_run(cut.starts[run], cut.starts[run + 1], count, lane)
    and every rank in cut.starts[run + 1] - count..cut.starts[run + 1] {
      board.positions[rank] == end - (cut.starts[run + 1] - rank) * board.distance
    }
}

proof fn step_back(
  board: Board,
  cut: Cut,
  runs: [Run],
  pending: [Run],
  top_run: Int,
  run: Int,
  fronts: [Int],
) {
  require is_searchable(board, cut, runs, pending, top_run), top_run <= run < runs.size
  require are_fronts(fronts, board, cut.starts[run + 1])

  spec lane = pending[run].lane()
  spec count = pending[run].size()
  claim lane < board.distance and 0 <= fronts[lane] < boards.far
  claim ends_at(board, cut, run, count, lane, fronts[lane])
  claim are_fronts(
    fronts.with_item_at(lane, fronts[lane] - count * board.distance),
    board,
    cut.starts[run],
  )

  spec before = fronts.with_item_at(lane, fronts[lane] - count * board.distance)
  run_moves_front(board, before, fronts, cut.starts[run], cut.starts[run + 1], count, lane)
}

proof fn owner_is_late<K: Exact + Equal>(
  pass: Pass,
  owners: [K],
  sellers: [K],
  run: Int,
  owned: u64,
  late_lanes: u64,
) {
  spec board = pass.board

  require board.is_sound(),
    pass.has_owners(owners, sellers),
    0 <= run < sellers.size,
    are_late_lanes(late_lanes, board)
  require every k in 0..64 {
    has_bit(owned, k) == (k < owners.size and owners[k] == sellers[run])
  }

  spec first = owned.trailing_zeros()
  claim ((owned & late_lanes) != 0) == owns_late_lane(board, pass.cut().seller(run), first)
  claim every lane in 0..board.distance {
    lane == first or not owns_late_lane(board, pass.cut().seller(run), lane)
  } by {
    picking.first_owner_is_right(pass, owners, sellers, run, owned, lane)
  }

  if (owned & late_lanes) != 0 {
    picking.first_owner_is_right(
      pass,
      owners,
      sellers,
      run,
      owned,
      (owned & late_lanes).trailing_zeros(),
    )
  }
}

spec fn owns_late_lane(board: Board, seller: Int, lane: Int) -> Bool {
  is_late_lane(board, lane) and board.is_owner(seller, lane)
}

proof fn track_run(
  board: Board,
  cut: Cut,
  deadlines: [Int],
  firsts: [Item],
  round_start: Int,
  run: Size,
  count: Int,
  lane: Int,
  end: Int,
  owner: Int,
) {
  require is_orderly(board),
    cut.is_sound(),
    cut.sellers == board.sellers,
    ends_at(board, cut, run, count, lane, end)
  require are_tracked(board, cut, deadlines, firsts, round_start, run + 1)
  require every other in 0..board.distance {
    other == owner or not owns_late_lane(board, cut.seller(run), other)
  }

  spec is_owner = owns_late_lane(board, cut.seller(run), owner)
  claim board.distance <= deadlines.size == firsts.size
  claim if is_owner { -boards.far < deadlines[owner] <= board.sellers.size }
  claim if is_owner and count > 0 and end - board.distance >= deadlines[owner] {
    deadline = deadlines[owner] - count * board.distance
    first = Item { run, rank: cut.starts[run + 1] - count }
    are_tracked(
      board,
      cut,
      deadlines.with_item_at(owner, deadline),
      firsts.with_item_at(owner, first),
      min(round_start, deadline),
      run,
    )
  } else {
    are_tracked(board, cut, deadlines, firsts, round_start, run)
  }

  spec (start, stop) = (cut.starts[run], cut.starts[run + 1])
  spec is_late_run = is_owner and count > 0 and end - board.distance >= deadlines[owner]

  prove every other in 0..board.distance {
    if is_late_lane(board, other) and not (is_late_run and other == owner) {
      tracks(board, board.owners[other], start, deadlines[other], firsts[other].rank)
    }
  } by {
    lateness.track_early_items(
      board,
      board.owners[other],
      start,
      stop,
      deadlines[other],
      firsts[other].rank,
    )
  }

  if is_late_run {
    spec deadline = deadlines[owner] - count * board.distance
    lateness.track_late_items(
      board,
      board.owners[owner],
      stop - count,
      stop,
      deadlines[owner],
      firsts[owner].rank,
    )
    lateness.track_early_items(
      board,
      board.owners[owner],
      start,
      stop - count,
      deadline,
      stop - count,
    )
  }
}

// `due` has the first late item of each lane in `listed`, and `missing` has the other earliest
// lanes.
spec fn are_listed(
  due: [Item],
  listed: [Int],
  firsts: [Item],
  deadlines: [Int],
  round_start: Int,
  missing: u64,
) -> Bool {
  due.size == listed.size
    and firsts.size == deadlines.size <= max_lanes
    and (every later in 0..listed.size {
      0 <= listed[later] < firsts.size
        and due[later] == firsts[listed[later]]
        and deadlines[listed[later]] == round_start
        and not has_bit(missing, listed[later])
        and every at in 0..later { listed[at] != listed[later] }
    })
    and every lane in 0..64 {
      (has_bit(missing, lane) or listed.has(lane))
        == (lane < deadlines.size and deadlines[lane] == round_start)
    }
}

// Once the search has stopped, no earlier item is late.
proof fn late_item_is_tracked(
  board: Board,
  cut: Cut,
  deadlines: [Int],
  firsts: [Item],
  round_start: Int,
  run: Int,
  rank: Int,
) {
  require is_orderly(board),
    are_tracked(board, cut, deadlines, firsts, round_start, run),
    is_late(board, rank)
  require 0 <= run < cut.starts.size, 0 <= cut.starts[run] <= board.sellers.size
  require every above in 0..cut.starts[run] { board.positions[above] < max(board.top, round_start) }

  spec lane = lateness.last_lane(board, rank)
  claim 0 <= lane < min(deadlines.size, board.distance)
    and board.owners[lane] == board.sellers[rank]
  claim round_start
    <= deadlines[lane]
    <= board.sellers.size - left_from(board.sellers, rank) * board.distance

  lateness.late_seller_owns_late_lane(board, rank)
  lateness.track_early_items(
    board,
    board.owners[lane],
    0,
    cut.starts[run],
    deadlines[lane],
    firsts[lane].rank,
  )
}

proof fn first_is_late(
  board: Board,
  cut: Cut,
  deadlines: [Int],
  firsts: [Item],
  round_start: Int,
  run: Int,
  lane: Int,
) {
  spec size = board.sellers.size

  require board.has_shape(),
    are_tracked(board, cut, deadlines, firsts, round_start, run),
    round_start < size
  require 0 <= lane < deadlines.size == firsts.size, deadlines[lane] == round_start

  spec first = firsts[lane]
  spec left = left_from(board.sellers, first.rank)
  claim is_late(board, first.rank) and owns_late_lane(board, board.sellers[first.rank], lane)
  claim is_in_run(first, cut) and first.run >= run
  claim round_start == size - left * board.distance
    and left == (size - round_start) / board.distance
}

proof fn search_ends_right(
  board: Board,
  cut: Cut,
  deadlines: [Int],
  firsts: [Item],
  round_start: Int,
  run: Int,
  due: [Item],
  listed: [Int],
) {
  spec size = board.sellers.size

  require is_orderly(board), are_tracked(board, cut, deadlines, firsts, round_start, run)
  require 0 <= run < cut.starts.size,
    0 <= cut.starts[run] <= size,
    any lane in 0..64 { is_late_lane(board, lane) }
  require every above in 0..cut.starts[run] { board.positions[above] < max(board.top, round_start) }
  require are_listed(due, listed, firsts, deadlines, round_start, 0)

  spec rounds = (size - round_start) / board.distance
  claim round_start == size - rounds * board.distance and rounds <= size
  claim are_missing(board, cut, due, rounds, run)

  prove every lane in 0..64 { round_start < size or not is_late_lane(board, lane) } by {
    spec last = item_at(board.positions, board.fronts[lane] - board.distance)
    lateness.held_ends_with_lane(board, last)
  }

  first_is_late(board, cut, deadlines, firsts, round_start, run, listed[0])
  prove every at in 0..due.size {
    is_late(board, due[at].rank)
      and left_from(board.sellers, due[at].rank) == rounds
      and is_in_run(due[at], cut)
      and due[at].run >= run
      and board.is_owner(board.sellers[due[at].rank], listed[at])
  }

  prove every later in 0..due.size {
    every at in 0..later { due[at].rank != due[later].rank }
  } by {
    boards.owners_differ(board, board.sellers[due[at].rank], listed[at], listed[later])
  }

  prove every rank in 0..size {
    left = left_from(board.sellers, rank)
    if is_late(board, rank) {
      left < rounds or (left == rounds and any item in due { item.rank == rank })
    }
  } by {
    late_item_is_tracked(board, cut, deadlines, firsts, round_start, run, rank)
    prove left_from(board.sellers, rank) == rounds
    spec lane = lateness.last_lane(board, rank)
    if rank != firsts[lane].rank {
      fewer_are_left(board.sellers, min(rank, firsts[lane].rank), max(rank, firsts[lane].rank))
    }

    prove listed.has(lane)
  }
}

proof fn first_pass_is_on_course(board: Board) {
  require board.is_complete(), board.top == 0

  claim is_on_course(board, 0, 0) and is_orderly(board)
}

// What the search found is a missed round, with nothing taken back yet.
proof fn missing_are_due(round: Round, cut: Cut, due: [Item], first_run: Int) {
  spec board = round.board

  require is_on_course(board, round.rounds_at_top, round.reserved),
    are_missing(board, cut, due, round.rounds, first_run)

  claim round.is_missed() and round.has_due(ranks_of(due), round.open_end())

  prove is_late(board, due[0].rank)
}

// These are the first items of all the sellers that have the most.
spec fn are_most_crowded(ranks: [Int], sellers: [Int], most: Int) -> Bool {
  ranks.size >= 1
    and (every later in 0..ranks.size {
      0 <= ranks[later] < sellers.size
        and left_from(sellers, ranks[later]) == most
        and every at in 0..later { ranks[at] != ranks[later] }
    })
    and every rank in 0..sellers.size { left_from(sellers, rank) < most or ranks.has(rank) }
}

proof fn top_round_is_crowded(round: Round, ranks: [Int], due_start: Int) {
  require round.is_missed(),
    round.has_due(ranks, due_start),
    ranks.size >= 1,
    due_start <= 0,
    round.end() <= round.board.distance

  claim are_most_crowded(ranks, round.board.sellers, round.rounds) and round.reserved == 0
}

proof fn best_is_most_crowded(ranks: [Int], sellers: [Int], most: Int, best: Int) {
  require are_most_crowded(ranks, sellers, most),
    ranks.has(best),
    every rank in ranks { best <= rank }

  claim is_most_crowded(sellers, best, most)
    and 1 <= most <= sellers.size
    and ranks.size <= sellers.size
  claim Crowd { members: ranks.map(rank => sellers.get(rank) else 0) }.has(
    sellers, ranks.size, most,
  )

  prove every rank in 0..sellers.size {
    total = count_from(sellers, sellers[rank], 0)
    left_from(sellers, rank) <= total and total + Int(rank < best) <= most
  }

  prove every later in 0..ranks.size {
    every at in 0..later { sellers[ranks[at]] != sellers[ranks[later]] }
  }

  pigeonhole_in_range(ranks, rank => rank, 0, sellers.size)
}
