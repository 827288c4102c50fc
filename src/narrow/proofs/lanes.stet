// Ties the lanes to a Board. The board puts a run in its lane as soon as it's seen, so the lanes
// lag behind it by whatever is queued.

part of lanes

// One trip down the feed, from `first_run`.
pub spec data Pass {
  board: Board,
  starts: List<Int>,
  first_run: Int,
  // For each lane that's used, one of its owner's runs.
  owner_runs: List<Int>,
  // Each lane's front, without its queue.
  heads: List<Int>,
  // Where each run that has been seen goes.
  picks: List<Pick>,
}

pub spec data Pick { lane: Int = 0, start: Int = 0, end: Int = 0 }

pub spec fn Pass.new(board: Board, starts: [Int], first_run: Int, owner_runs: [Int]) -> Pass {
  picks = range_list(0, max(first_run, 0)).map(_ => Pick {})
  Pass { board, starts, first_run, owner_runs, heads: board.fronts, picks }
}

pub spec fn Pass.cut(self) -> Cut { Cut { sellers: @board.sellers, starts: @starts } }

// It started from the top of a feed that's cut like this, with nothing settled.
pub spec fn Pass.is_first(self, cut: Cut) -> Bool {
  @cut() == cut and @first_run == 0 and @board.top == 0
}

pub spec fn Pass.starts_at(self, position: Int, run: Int, open_count: Int) -> Bool {
  @is_sound(run)
    and @first_run == run
    and @heads == @board.fronts
    and @board.top == position
    and @board.starts_with(open_count)
}

pub spec fn Pass.is_sound(self, unseen: Int) -> Bool {
  @board.is_sound()
    and @board.spares_spaced()
    and @cut().is_sound()
    and 0 <= @first_run <= unseen < @starts.size
    and @picks.size == unseen
    and @board.seen == @starts[unseen]
    and @heads.size == @board.distance
    and @owner_runs.size == @board.distance
    and every head in @heads { head >= 0 }
}

// Nothing leaves a closed lane's queue until the end.
spec fn Pass.holds_back_closed(self) -> Bool {
  @heads.size == @board.is_open.size and every lane in 0..@heads.size {
    @board.is_open[lane] or @heads[lane] == slot_in(lane, @board.top, @board.distance)
  }
}

pub spec fn Pass.continues(self, before: Pass) -> Bool {
  @starts == before.starts and @first_run == before.first_run and @board.continues(before.board)
}

pub spec fn Pass.extended(self, cut: Cut) -> Pass {
  Pass { ..self, board: @board.with_sellers(cut.sellers), starts: cut.starts }
}

spec fn Pass.with_pick(self, lane: Int, size: Int) -> Pass {
  require @is_sound(@picks.size), @picks.size + 1 < @starts.size, 0 <= lane < @board.distance

  (run, start) = (@picks.size, @board.fronts[lane])
  Pass {
    ..self,
    board: @board.with_items(@starts[run + 1] - @starts[run], lane),
    owner_runs: if size > 0 { @owner_runs.with_item_at(lane, run) } else { @owner_runs },
    picks: @picks + [Pick { lane, start, end: start + size * @board.distance }],
  }
}

spec fn Pass.with_head_moved(self, lane: Int, size: Int) -> Pass {
  require 0 <= lane < @heads.size

  Pass { ..self, heads: @heads.with_item_at(lane, @heads[lane] + size * @board.distance) }
}

pub spec fn Lanes.is_idle(self) -> Bool { @waiting.is_empty() and @distance <= width }

pub spec fn Lanes.has_seen(self, count: Int) -> Bool { @unseen == count }

spec fn Lanes.has_state(self) -> Bool {
  @distance <= width <= max_lanes
    and @pass.board.distance == @distance
    and @pass.is_sound(@unseen)
    and @pass.holds_back_closed()
    and @waiting.count() <= @unseen
    and @pass.has_queues(@waiting.queues)
    and are_openings(@openings, @position, @pass.heads, @pass.board.is_open)
}

pub spec fn Lanes.is_at_start(self) -> Bool {
  @has_state()
    and @unseen == @pass.first_run
    and @is_idle()
    and (@pass.board.top > 0 or @pass.board.floor == 0)
}

pub spec fn Lanes.is_sound(self, runs: [Run]) -> Bool {
  @has_state() and @pass.has_runs(runs, @waiting.queues)
}

pub spec fn Lanes.keep_to_board<K: Equal, width>(self, sellers: [K], runs: [Run]) -> Bool {
  @is_sound(runs) and @pass.has_owners(@owners, sellers)
}

pub spec fn Lanes.is_extended(self, before: Lanes<K, width>, cut: Cut) -> Bool {
  @distance == before.distance
    and identical(@owners, before.owners)
    and @position == before.position
    and @openings == before.openings
    and @unseen == before.unseen
    and @waiting.queues == before.waiting.queues
    and @pass == before.pass.extended(cut)
}

pub spec fn have_same_sizes(runs: [Run], before: [Run], first_run: Int) -> Bool {
  runs.size == before.size and every run in 0..runs.size {
    runs[run].size() == before[run].size() and (run >= first_run or runs[run] == before[run])
  }
}

spec fn Steps.are_for(self, distance: Int) -> Bool {
  opaque

  distance >= 2
    and (every position in 0..128 { @lanes[position] == position % distance })
    and every size in 1..=max_run_size {
      if size * distance <= 63 { @openings[size] == (1 << (size * distance)) + 1 }
    }
}

pub spec fn Pass.has_owners<K: Exact + Equal>(self, owners: [K], sellers: [K]) -> Bool {
  opaque

  @cut().has_sellers(sellers)
    and @board.has_shape()
    and @owner_runs.size == @board.distance
    and @board.distance <= owners.size
    and (@board.is_used(0)
      or (@picks.size == 0 and @board.floor == 0 and sellers.size > 0 and owners[0] == sellers[0]))
    and every lane in 0..@board.distance {
      run = @owner_runs[lane]
      if @board.is_used(lane) {
        0 <= run < sellers.size
          and owners[lane] == sellers[run]
          and @board.owners[lane] == @cut().seller(run)
      } else {
        owners[lane] == owners[0]
      }
    }
}

// A run that's seen is in its lane or in that lane's queue. The others' sizes say what isn't
// settled.
spec fn Pass.has_runs(self, runs: [Run], queues: [List<Int>]) -> Bool {
  opaque

  @board.has_shape()
    and @starts.size == runs.size + 1
    and 0 <= @first_run
    and queues.size == max_lanes
    and every run in @first_run..runs.size { @has_run(run, runs[run], queues) }
}

spec fn Pass.has_run(self, number: Int, run: Run, queues: [List<Int>]) -> Bool {
  require 0 <= number < @starts.size - 1, @board.has_shape(), queues.size == max_lanes

  (start, end) = (@starts[number], @starts[number + 1])
  run.size() * @board.distance <= 63
    and if number < @picks.size {
      pick = @picks[number]
      @board.has_run(start, end, run.size(), pick.lane)
        and pick.end == pick.start + run.size() * @board.distance
        and (run.lane() == pick.lane or queues[pick.lane].has(number))
    } else {
      @board.awaits_run(start, end, run.size()) and (run.size() > 0 or run.lane() < @board.distance)
    }
}

// A lane's queue reaches from its head to its front on the board.
spec fn Pass.has_queues(self, queues: [List<Int>]) -> Bool {
  opaque

  @board.has_shape()
    and @heads.size == @board.distance
    and queues.size == max_lanes
    and 0 <= @first_run
    and (every lane in @board.distance..max_lanes { queues[lane].size == 0 })
    and every lane in 0..@board.distance { @has_queue(lane, queues[lane]) }
}

spec fn Pass.has_queue(self, lane: Int, queue: [Int]) -> Bool {
  require @board.has_shape(), 0 <= lane < @board.distance == @heads.size

  (every run in queue { max(@first_run, 0) <= run < @picks.size })
    and @heads[lane] <= @board.fronts[lane] == @end_of(lane, queue, queue.size)
    and every at in 0..queue.size {
      pick = @picks[queue[at]]
      pick.lane == lane
        and pick.start == @end_of(lane, queue, at)
        and pick.start < pick.end <= @board.fronts[lane]
    }
}

spec fn Pass.end_of(self, lane: Int, queue: [Int], count: Int) -> Int {
  if 0 < count <= queue.size and 0 <= queue[count - 1] < @picks.size {
    return @picks[queue[count - 1]].end
  }

  if 0 <= lane < @heads.size { @heads[lane] } else { 0 }
}

// The bits are exactly the heads of the open lanes, and the first is at `position`.
spec fn are_openings(openings: u64, position: Int, heads: [Int], is_open: [Bool]) -> Bool {
  opaque

  distance = heads.size
  2 <= distance <= max_lanes
    and is_open.size == distance
    and position >= 0
    and has_bit(openings, 0)
    and (every lane in 0..distance {
      lane_of(heads[lane], distance) == lane
        and if is_open[lane] { has_bit(openings, heads[lane] - position) }
    })
    and every bit in 0..64 {
      lane = lane_of(position + bit, distance)
      if has_bit(openings, bit) { is_open[lane] and heads[lane] == position + bit }
    }
}

proof fn start_is_open(board: Board, open_count: Int, openings: u64) {
  require board.is_sound(), board.starts_with(open_count), 1 <= open_count <= board.distance
  require every bit in 0..64 { has_bit(openings, bit) == (bit < open_count) }

  claim are_openings(openings, board.top, board.fronts, board.is_open)
}

pub proof fn lowest_bit(bits: u64) {
  require bits != 0

  spec lowest = bits.trailing_zeros()
  claim lowest < 64 and has_bit(bits, lowest), every bit in 0..lowest { not has_bit(bits, bit) }
  claim every bit in 0..64 {
    has_bit(bits & (bits - 1), bit) == (has_bit(bits, bit) and bit != lowest)
  }

  claim every bit in 0..64 { has_bit(bits >> lowest, bit) == has_bit(bits, bit + lowest) }
}

proof fn moved_bit(bits: u64, to: Int) {
  require 0 < to < 64, has_bit(bits, 0), not has_bit(bits, to)

  spec after = bits ^ u64((1 << to) + 1)
  claim after != 0 and every bit in 0..64 {
    has_bit(after, bit) == (bit == to or (bit > 0 and has_bit(bits, bit)))
  }
}

proof fn openings_move_on(openings: u64, position: Int, heads: [Int], is_open: [Bool], size: Int) {
  spec length = size * heads.size

  require are_openings(openings, position, heads, is_open), size >= 1, length <= 63

  spec after = openings ^ u64((1 << length) + 1)
  spec step = after.trailing_zeros()
  spec moved = heads.with_item_at(lane_of(position, heads.size), position + length)
  claim step <= length and are_openings(after >> step, position + step, moved, is_open)

  boards.lane_after_rounds(position, size, heads.size)
  prove length >= 2
  moved_bit(openings, length)
  lowest_bit(after)
}

proof fn lanes_add_up(position: Int, step: Int, distance: Int) {
  require position >= 0, step >= 0, distance >= 1

  claim lane_of(position + step, distance) == (lane_of(position, distance) + step) % distance
}

// If the current lane's queue is empty, no open lane ends higher up on the board.
proof fn next_lane_is_highest(pass: Pass, openings: u64, position: Int, queues: [List<Int>]) {
  spec board = pass.board
  spec lane = lane_of(position, board.distance)

  require pass.has_queues(queues), are_openings(openings, position, pass.heads, board.is_open)

  claim board.has_shape()
    and board.is_open[lane]
    and pass.heads[lane] == position <= board.fronts[lane]
  claim queues.size == max_lanes and if queues[lane].size == 0 { board.is_highest(lane) }
}

proof fn queued_run_is_due(pass: Pass, runs: [Run], queues: [List<Int>], lane: Int) {
  require pass.is_sound(pass.picks.size), pass.has_runs(runs, queues), pass.has_queues(queues)
  require 0 <= lane < queues.size, queues[lane].size > 0

  spec run = queues[lane][0]
  claim lane < pass.board.distance and pass.first_run <= run < pass.picks.size <= runs.size
  claim 1 <= runs[run].size() and runs[run].size() * pass.board.distance <= 63
  claim 0 <= pass.heads[lane] + runs[run].size() * pass.board.distance <= pass.board.fronts[lane]
}

proof fn placing_keeps_runs(
  pass: Pass,
  before: [Run],
  runs: [Run],
  queues: [List<Int>],
  lane: Int,
) {
  require pass.is_sound(pass.picks.size), pass.has_runs(before, queues), pass.has_queues(queues)
  require 0 <= lane < queues.size, queues[lane].size > 0

  spec run = queues[lane][0]

  require 0 <= run < runs.size == before.size, runs == before.with_item_at(run, runs[run])
  require runs[run].size() == before[run].size(), runs[run].lane() == lane, lane < pass.heads.size

  spec after = pass.with_head_moved(lane, runs[run].size())
  spec rest = queues.with_item_at(lane, queues[lane][1..])
  claim after.has_runs(runs, rest) and after.has_queues(rest)
  claim 1 <= runs[run].size() and runs[run].size() * pass.board.distance <= 63

  queued_run_is_due(pass, before, queues, lane)
  prove pass.has_queue(lane, queues[lane]) and pass.has_run(run, before[run], queues)
  prove after.has_queue(lane, rest[lane])
  prove every other in pass.first_run..runs.size { after.has_run(other, runs[other], rest) } by {
    prove pass.has_run(other, before[other], queues)
  }
}

// The next run may go in this lane. An empty one stays where it is.
spec fn Pass.may_pick(self, runs: [Run], queues: [List<Int>], lane: Int) -> Bool {
  run = @picks.size
  @is_sound(run)
    and @has_runs(runs, queues)
    and @has_queues(queues)
    and run < runs.size
    and @starts.size == runs.size + 1
    and if runs[run].size() == 0 {
      lane == runs[run].lane()
    } else {
      @board.allows(@cut().seller(run), lane)
    }
}

proof fn pick_is_on_board(pass: Pass, runs: [Run], queues: [List<Int>], lane: Int) {
  require pass.may_pick(runs, queues, lane)

  spec run = pass.picks.size
  spec length = pass.starts[run + 1] - pass.starts[run]
  claim 0 <= lane < pass.board.distance
  claim pass.board.with_items(length, lane).follows(pass.board, length, runs[run].size(), lane)

  boards.run_keeps_sound(pass.board, length, runs[run].size(), lane)
}

proof fn picking_keeps_runs(pass: Pass, runs: [Run], queues: [List<Int>], lane: Int) {
  require pass.may_pick(runs, queues, lane)

  spec run = pass.picks.size
  spec after = pass.with_pick(lane, runs[run].size())
  spec joined = if runs[run].size() == 0 {
    queues
  } else {
    queues.with_item_at(lane, queues[lane] + [run])
  }

  claim 0 <= lane < pass.board.distance and queues.size == max_lanes
  claim after.is_sound(run + 1) and after.continues(pass)
  claim after.has_runs(runs, joined) and after.has_queues(joined)

  pick_is_on_board(pass, runs, queues, lane)
  prove pass.has_run(run, runs[run], queues)
  prove after.board.continues(pass.board)
  prove every other in pass.first_run..runs.size { after.has_run(other, runs[other], joined) } by {
    prove pass.has_run(other, runs[other], queues)
  }

  prove every other in 0..pass.board.distance { after.has_queue(other, joined[other]) } by {
    prove pass.has_queue(other, queues[other])
  }
}

proof fn picking_keeps_owners<K: Exact + Equal>(
  pass: Pass,
  runs: [Run],
  queues: [List<Int>],
  lane: Int,
  before: [K],
  owners: [K],
  sellers: [K],
) {
  spec run = pass.picks.size

  require pass.may_pick(runs, queues, lane),
    pass.has_owners(before, sellers),
    owners.size == before.size
  require every other in 0..owners.size {
    owners[other]
      == if other == lane and runs[run].size() > 0 { sellers[run] } else { before[other] }
  }

  claim 0 <= lane < pass.board.distance
    and pass.with_pick(lane, runs[run].size()).has_owners(owners, sellers)

  pick_is_on_board(pass, runs, queues, lane)
  prove pass.has_run(run, runs[run], queues)
  spec after = pass.with_pick(lane, runs[run].size())
  prove every other in 0..pass.board.distance {
    pass.board.is_used(other) or pass.board.fronts[other] == other
  }
}

// A run goes to the first lane that has its seller, or else to the current one.
proof fn lane_is_allowed<K: Exact + Equal>(
  pass: Pass,
  owners: [K],
  sellers: [K],
  owned: u64,
  all_lanes: u64,
  lane: Int,
) {
  spec run = pass.picks.size
  spec board = pass.board

  require pass.is_sound(run),
    pass.has_owners(owners, sellers),
    run < sellers.size,
    board.is_highest(lane)
  require every k in 0..64 {
    has_bit(owned, k) == (k < owners.size and owners[k] == sellers[run])
  }

  require every k in 0..64 { has_bit(all_lanes, k) == (k < board.distance) }

  spec first = owned.trailing_zeros()
  claim if (owned & all_lanes) == 0 {
    board.allows(pass.cut().seller(run), lane)
  } else {
    board.allows(pass.cut().seller(run), first) and owners[first] == sellers[run]
  }

  if (owned & all_lanes) != 0 {
    lowest_bit(owned)
    prove first < board.distance and owners[first] == sellers[run]
    if not board.is_used(first) { prove has_bit(owned, 0) and first == 0 }
  }
}

proof fn all_are_placed(pass: Pass, runs: [Run], queues: [List<Int>]) {
  require pass.is_sound(runs.size), pass.has_runs(runs, queues), pass.has_queues(queues)
  require every queue in queues { queue.size == 0 }

  claim are_on_board(runs, pass.starts, pass.first_run, pass.board)
  claim every lane in 0..pass.board.distance { pass.heads[lane] == pass.board.fronts[lane] }
}

// The owners are the board's, and the runs from the first on say which items aren't settled.
pub proof fn start_keeps_to_board<K: Equal, width>(
  lanes: Lanes<K, width>,
  sellers: [K],
  runs: [Run],
) {
  spec pass = lanes.pass

  require lanes.is_at_start(), pass.has_owners(lanes.owners, sellers), runs.size == sellers.size
  require pass.starts.size == runs.size + 1,
    every run in pass.first_run..runs.size {
      pass.board.awaits_run(pass.starts[run], pass.starts[run + 1], runs[run].size())
        and runs[run].size() * lanes.distance <= 63
        and (runs[run].size() > 0 or runs[run].lane() < lanes.distance)
    }

  claim lanes.keep_to_board(sellers, runs)
}

// New lanes can take any feed that starts with their owner's item.
pub proof fn new_keeps_to_board<K: Equal, width>(
  lanes: Lanes<K, width>,
  sellers: [K],
  runs: [Run],
  longest: Int,
) {
  spec cut = lanes.pass.cut()

  require lanes.is_at_start(), lanes.pass.is_first(cut), sellers.size > 0
  require cut.has_sellers(sellers), cut.has_sizes(runs, longest), longest * lanes.distance <= 63
  require every owner in lanes.owners { owner == sellers[0] }

  claim lanes.keep_to_board(sellers, runs)
}

// Reading more of the feed changes nothing that the lanes have done.
pub proof fn extension_keeps_to_board<K: Equal, width>(
  before: Lanes<K, width>,
  sellers_before: [K],
  runs_before: [Run],
  lanes: Lanes<K, width>,
  sellers: [K],
  runs: [Run],
  cut: Cut,
  longest: Int,
) {
  require before.keep_to_board(sellers_before, runs_before), before.has_seen(runs_before.size)
  require before.pass.is_first(before.pass.cut()), lanes.is_extended(before, cut)
  require sellers_before.is_prefix_of(sellers), runs_before.is_prefix_of(runs)
  require before.pass.board.sellers.is_prefix_of(cut.sellers),
    before.pass.starts.is_prefix_of(cut.starts)
  require cut.is_sound(),
    cut.has_sellers(sellers),
    cut.has_sizes(runs, longest),
    longest * lanes.distance <= 63

  claim lanes.keep_to_board(sellers, runs) and lanes.pass.is_first(cut)

  spec (pass, queues) = (lanes.pass, lanes.waiting.queues)
  boards.more_items_keep_sound(before.pass.board, cut.sellers)
  unfold before.pass.has_runs(runs_before, queues)
  unfold before.pass.has_owners(before.owners, sellers_before)
  prove pass.is_sound(runs_before.size)
  prove every run in 0..runs.size { pass.has_run(run, runs[run], queues) } by {
    if run < runs_before.size {
      prove before.pass.has_run(run, runs_before[run], queues)
    } else {
      prove runs[run].size() * lanes.distance <= longest * lanes.distance
    }
  }

  prove every lane in 0..lanes.distance { pass.has_queue(lane, queues[lane]) } by {
    prove before.pass.has_queue(lane, queues[lane])
  }

  prove pass.has_owners(lanes.owners, sellers)
}

// `owned` has a bit for each lane whose owner is this run's seller, and the first is the real one.
pub proof fn first_owner_is_right<K: Exact + Equal>(
  pass: Pass,
  owners: [K],
  sellers: [K],
  run: Int,
  owned: u64,
  lane: Int,
) {
  require pass.board.is_sound(),
    pass.has_owners(owners, sellers),
    0 <= run < sellers.size,
    pass.board.is_used(lane)
  require every k in 0..64 {
    has_bit(owned, k) == (k < owners.size and owners[k] == sellers[run])
  }

  claim has_bit(owned, lane) == pass.board.is_owner(pass.cut().seller(run), lane)
  claim if has_bit(owned, lane) { owned.trailing_zeros() == lane }

  if has_bit(owned, lane) {
    spec first = owned.trailing_zeros()
    boards.owners_differ(pass.board, pass.cut().seller(run), first, lane)
  }
}
