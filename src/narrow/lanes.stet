// Picks the best run allowed for each position, at a distance that's small, with no promotions.
//
// A seller has rested exactly when its lane comes around again, so a run keeps to one lane, and
// only the last seller in each lane, its *owner*, can be resting. Each run in the ranking is
// compared with those few owners, and joins its seller's queue if it has to wait. No other seller
// needs a queue, so nothing is hashed or counted.

part proofs/lanes

import ./runs { Cut, Lane, Run, RunSize, SmallDistance, are_on_board, max_lanes, max_run_size }
import ./waiting { Waiting }
import ./proofs/board as boards { Board, lane_is_remainder, lane_of, slot_in }

// The longest run whose end still fits in `openings`.
pub fn longest_run(distance: SmallDistance) -> RunSize {
  claim result >= 1 and result * distance <= 63

  min(63 / distance, max_run_size)
}

// `width` is how many owners are compared at once, as a vector. It's at least the distance.
pub type Lanes<K, width> {
  pub readonly distance: SmallDistance,
  // A lane that hasn't been used yet repeats the owner of lane 0, which is found first.
  pub readonly owners: [K; width],
  // The first position that has no item.
  position: Size,
  // A bit for each open lane, which says how far below `position` its current run ends.
  openings: u64,
  // The first run that's neither placed nor queued.
  unseen: Size,
  waiting: Waiting,
  // For proofs: the board that they keep to, and what ties them to it.
  pub readonly pass: ProofOnly<Pass>,
}

// The feed has the given cut, so far. Its first run has to be `first_seller`'s.
internal fn Lanes.new<K: Copy, width>(
  distance: SmallDistance,
  take first_seller: K,
  cut: ProofOnly<Cut>,
) -> Lanes<K, width> {
  require distance <= width
  proved require cut.is_sound(), cut.starts[0] == 0

  claim result.distance == distance and result.is_at_start() and result.pass.is_first(cut)
  claim every owner in result.owners { identical(owner, old first_seller) }

  owners = [first_seller; width]
  spec board = Board.new(distance).with_sellers(cut.sellers)
  proof boards.more_items_keep_sound(Board.new(distance), cut.sellers)
  Lanes {
    distance,
    owners,
    position: 0,
    openings: low_bits(distance),
    unseen: 0,
    waiting: Waiting.new(),
    pass: proof_only(Pass.new(board, cut.starts, 0, board.owners)),
  }
}

// Goes on from another position and run. Only the lanes of the next `open_count` positions take
// new sellers, and the others are kept for their owners.
internal fn Lanes.restart(
  edit self,
  position: Size,
  run: Size,
  open_count: Int,
  pass: ProofOnly<Pass>,
) {
  require 1 <= open_count <= @distance
  proved require @is_idle(),
    pass.starts_at(position, run, open_count),
    pass.board.distance == @distance

  claim @is_at_start() and @pass == pass
  claim @distance == old @distance and identical(@owners, old @owners)

  proof start_is_open(pass.board, open_count, low_bits(open_count))
  (@position, @unseen, @openings, @pass) = (position, run, low_bits(open_count), pass)

  // The last pass left the spare links in no order, so each one could miss the cache.
  @waiting = Waiting.new()
}

// Only for proofs, which have to be told that the feed has grown.
pub inline fn Lanes.extend(edit self, cut: ProofOnly<Cut>) {
  claim @is_extended(old self, cut)

  @pass = proof_only(@pass.extended(cut))
}

internal fn Lanes.set_owner(edit self, lane: Lane, take seller: K) {
  proved require lane < width

  claim identical(@owners[..], (old @owners)[..].with_item_at(lane, old seller))
  claim @distance == old @distance and @is_idle() == (old self).is_idle()

  @owners[lane] = seller
}

// A bit for each lane that passes a test.
pub inline fn lanes_where<width>(passes: fn(Int) -> Bool) -> u64 {
  claim every lane in 0..64 { has_bit(result, lane) == (lane < width and passes(lane)) }

  var bits: u64 = 0
  for lane in 0..width {
    invariant every other in 0..64 { has_bit(bits, other) == (other < lane and passes(other)) }

    bits |= if passes(lane) { u64(1) << lane } else { 0 }
  }

  bits
}

fn low_bits(count: Int) -> u64 {
  require 0 <= count <= max_lanes

  claim every bit in 0..64 { has_bit(result, bit) == (bit < count) }

  (u64(1) << count) - 1
}

// What `advance` would otherwise have to multiply and divide for.
type Steps {
  // The lane of each small position.
  lanes: [u8; 128],
  // For each size of run, the opening that it takes and the one that it leaves.
  openings: [u64; max_run_size + 1],
}

fn Steps.of(distance: SmallDistance) -> Steps {
  claim result.are_for(distance)

  var steps = Steps { lanes: [0; 128], openings: [0; max_run_size + 1] }
  for position, edit lane in steps.lanes { lane = u8(position % distance) }
  for size in 1..=longest_run(distance) { steps.openings[size] = (u64(1) << (size * distance)) | 1 }
  steps
}

type StepTable { from_2: List<Steps> }
  claim @from_2.size == max_lanes - 1, every index, steps in @from_2 { steps.are_for(index + 2) }

const step_table = StepTable { from_2: List.filled_by(max_lanes - 1, index => Steps.of(index + 2)) }

// Gives runs their lanes, until a position needs a run that hasn't been read yet. It skips the
// empty ones, and calls `on_run` as it first comes to each.
internal simd fn Lanes.advance<K: Equal + Copy, width>(
  edit self,
  sellers: [K],
  edit runs: [Run],
  on_run: fn(),
) {
  require sellers.size == runs.size
  proved require @keep_to_board(sellers, runs)
  from sellers

  claim @keep_to_board(sellers, runs) and @has_seen(runs.size) and @distance == old @distance
  claim @pass.continues(old @pass) and have_same_sizes(runs, old runs, @pass.first_run)

  steps = step_table.from_2[@distance - 2]
  prove steps.are_for(@distance)
  all_lanes = low_bits(@distance)
  var owners = copy @owners, position: Int = @position, openings = @openings, unseen: Size = @unseen
  var lane: Lane = @position % @distance
  spec var pass = @pass
  loop {
    invariant pass.continues(old @pass) and have_same_sizes(runs, old runs, pass.first_run)
    invariant pass.is_sound(unseen)
      and pass.holds_back_closed()
      and pass.has_owners(owners, sellers)
    invariant pass.has_runs(runs, @waiting.queues) and pass.has_queues(@waiting.queues)
    invariant lane == lane_of(position, @distance) and @waiting.count() <= unseen
    decreases 2 * (runs.size - unseen) + @waiting.count()

    // Whatever is queued ranks above all that's unseen.
    var size: RunSize = 0
    spec (heads, queues, before) = (pass.heads, @waiting.queues, runs)
    proof next_lane_is_highest(pass, openings, position, queues)
    if @waiting.has_any(lane) {
      proof queued_run_is_due(pass, runs, queues, lane)
      size = runs[@waiting.pop(lane)].put_in(lane)
      proof placing_keeps_runs(pass, before, runs, queues, lane)
      spec pass = pass.with_head_moved(lane, size)
    } else {
      if unseen >= runs.size { break }
      on_run()
      run = unseen
      unseen += 1
      if runs[run].size() == 0 {
        proof picking_keeps_runs(pass, runs, queues, runs[run].lane())
        proof picking_keeps_owners(pass, runs, queues, runs[run].lane(), owners, owners, sellers)
        spec pass = pass.with_pick(runs[run].lane(), 0)
        continue
      }

      seller = sellers[run]
      owned = lanes_where<width>(k => owners[k] == seller)
      proof lane_is_allowed(pass, owners, sellers, owned, all_lanes, lane)
      if (owned & all_lanes) != 0 {
        spec owner = owned.trailing_zeros()
        proof picking_keeps_runs(pass, runs, queues, owner)
        proof picking_keeps_owners(pass, runs, queues, owner, owners, owners, sellers)
        @waiting.push(owned.trailing_zeros(), run)
        spec pass = pass.with_pick(owner, runs[run].size())
        continue
      }

      // Indexing by the lane would keep the owners in memory.
      spec replaced: [K] = owners
      for k in 0..width {
        if k == lane { owners[k] = seller }
      }

      // To the proof, the run joins an empty queue and leaves it at once.
      proof picking_keeps_runs(pass, runs, queues, lane)
      proof picking_keeps_owners(pass, runs, queues, lane, replaced, owners, sellers)
      size = runs[run].put_in(lane)
      spec pass = pass.with_pick(lane, size)
      spec joined = queues.with_item_at(lane, queues[lane] + [run])
      proof placing_keeps_runs(pass, before, runs, joined, lane)
      prove joined.with_item_at(lane, joined[lane][1..]) == queues
      spec pass = pass.with_head_moved(lane, size)
    }

    prove 1 <= size and size * @distance <= 63
    prove pass.heads == heads.with_item_at(lane, position + size * @distance)
    proof openings_move_on(openings, position, heads, pass.board.is_open, size)
    openings ^= steps.openings[size]
    step = openings.trailing_zeros()
    openings >>= step
    proof lanes_add_up(position, step, @distance)
    position += step
    lane = steps.lanes[lane + step]
  }

  (@owners, @position, @openings, @unseen) = (owners, position, openings, unseen)
  @pass = proof_only(pass)
}

// Once every run has been seen, this leaves each queue in its owner's lane, even past the bottom of
// the feed. It moves each lane's front from where it started to where it ends.
internal fn Lanes.finish(edit self, edit runs: [Run], edit fronts: [Int; width]) {
  spec board = (old @pass).board
  proved require @is_sound(runs) and @has_seen(runs.size)
  proved require every lane in 0..@distance {
    board.is_open[lane] or fronts[lane] == slot_in(lane, board.top, @distance)
  }

  claim @is_idle()
    and @pass == old @pass
    and @distance == old @distance
    and identical(@owners, old @owners)
  claim are_on_board(runs, @pass.starts, @pass.first_run, board)
  claim have_same_sizes(runs, old runs, @pass.first_run)
  claim every lane in 0..width {
    fronts[lane] == if lane < @distance { board.fronts[lane] } else { (old fronts)[lane] }
  }

  while @openings != 0 {
    invariant every bit in 0..64 { has_bit(old @openings, bit) or not has_bit(@openings, bit) }
    invariant every lane in 0..@distance {
      fronts[lane] == @pass.heads[lane]
        or (board.is_open[lane] and has_bit(@openings, @pass.heads[lane] - @position))
    }

    invariant every lane in @distance..width { fronts[lane] == (old fronts)[lane] }
    decreases @openings

    position = @position + @openings.trailing_zeros()
    proof lane_is_remainder(position, @distance)
    proof lowest_bit(@openings)
    fronts[position % @distance] = position
    @openings &= @openings - 1
  }

  spec var pass = @pass
  while @waiting.first_lane() is some(lane) {
    invariant pass == Pass { ..@pass, heads: pass.heads } and pass.is_sound(runs.size)
    invariant every other in 0..width {
      fronts[other] == if other < @distance { pass.heads[other] } else { (old fronts)[other] }
    }

    decreases @waiting.count()

    spec (queues, before) = (@waiting.queues, runs)
    proof queued_run_is_due(pass, runs, queues, lane)
    run = @waiting.pop(lane)
    runs[run] = Run(runs[run].size(), lane)
    proof placing_keeps_runs(pass, before, runs, queues, lane)
    fronts[lane] += runs[run].size() * @distance
    spec pass = pass.with_head_moved(lane, runs[run].size())
  }

  proof all_are_placed(pass, runs, @waiting.queues)
}
