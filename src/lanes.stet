// Picks the best run allowed for each position, at a distance that's small, with no promotions.
//
// A seller has rested exactly when its lane comes around again, so a run keeps to one lane, and
// only the last seller in each lane, its *owner*, can be resting. Each run in the ranking is
// compared with those few owners, and joins its seller's queue if it has to wait. No other seller
// needs a queue, so nothing is hashed or counted.

import ./runs { Lane, Run, RunSize, SmallDistance, max_lanes, max_run_size }
import ./waiting { Waiting }

// The longest run whose end still fits in `openings`.
pub fn longest_run(distance: SmallDistance) -> RunSize { min(63 / distance, max_run_size) }

// `width` is how many owners are compared at once, as a vector. It's at least the distance.
pub type Lanes<K, width> {
  pub readonly distance: SmallDistance,
  // A lane that hasn't been used yet repeats the owner of lane 0, which is found first.
  pub readonly owners: [K; width],
  // The first position that has no item.
  position: Size,
  // A bit for each open lane, which says how far below `position` its current run ends.
  openings: u64,
  // The first run that's neither placed nor queued.
  unseen: Size,
  waiting: Waiting,
}

pub fn Lanes.new<K: Copy, width>(distance: SmallDistance, take first_seller: K) -> Lanes<K, width> {
  require distance <= width

  owners = [first_seller; width]
  Lanes {
    distance,
    owners,
    position: 0,
    openings: low_bits(distance),
    unseen: 0,
    waiting: Waiting.new(),
  }
}

// Goes on from another position and run. Only the lanes of the next `open_count` positions take
// new sellers, and the others are kept for their owners.
pub fn Lanes.restart(edit self, position: Size, run: Size, open_count: Int) {
  require 1 <= open_count <= @distance

  (@position, @unseen, @openings) = (position, run, low_bits(open_count))
}

pub fn Lanes.set_owner(edit self, lane: Lane, take seller: K) { @owners[lane] = seller }

// A bit for each lane that passes a test.
pub inline fn lanes_where<width>(passes: fn(Int) -> Bool) -> u64 {
  var bits: u64 = 0
  for lane in 0..width {
    bits |= if passes(lane) { u64(1) << lane } else { 0 }
  }

  bits
}

fn low_bits(count: Int) -> u64 { (u64(1) << count) - 1 }

// What `advance` would otherwise have to multiply and divide for.
type Steps {
  // The lane of each small position.
  lanes: [u8; 128],
  // For each size of run, the opening that it takes and the one that it leaves.
  openings: [u64; max_run_size + 1],
}

fn Steps.of(distance: SmallDistance) -> Steps {
  var steps = Steps { lanes: [0; 128], openings: [0; max_run_size + 1] }
  for position, edit lane in steps.lanes { lane = u8(position % distance) }
  for size in 1..=longest_run(distance) { steps.openings[size] = (u64(1) << (size * distance)) | 1 }
  steps
}

const steps_from_2: List<Steps> = List.filled_by(max_lanes - 1, index => Steps.of(index + 2))

// Gives runs their lanes, until a position needs a run that hasn't been read yet. It skips the
// empty ones, and calls `on_run` as it first comes to each.
pub simd fn Lanes.advance<K: Equal + Copy, width>(
  edit self,
  sellers: [K],
  edit runs: [Run],
  on_run: fn(),
) {
  require sellers.size == runs.size
  from sellers

  steps = steps_from_2[@distance - 2]
  all_lanes = low_bits(@distance)
  var owners = copy @owners, position: Int = @position, openings = @openings, unseen: Size = @unseen
  var lane: Lane = @position % @distance
  loop {
    // Whatever is queued ranks above all that's unseen.
    var size: RunSize = 0
    if @waiting.has_any(lane) {
      size = runs[@waiting.pop(lane)].put_in(lane)
    } else {
      if unseen >= runs.size { break }
      on_run()
      run = unseen
      unseen += 1
      if runs[run].size() == 0 { continue }

      seller = sellers[run]
      owned = lanes_where<width>(k => owners[k] == seller)
      if (owned & all_lanes) != 0 {
        @waiting.push(owned.trailing_zeros(), run)
        continue
      }

      // Indexing by the lane would keep the owners in memory.
      for k in 0..width {
        if k == lane { owners[k] = seller }
      }

      size = runs[run].put_in(lane)
    }

    openings ^= steps.openings[size]
    step = openings.trailing_zeros()
    openings >>= step
    position += step
    lane = steps.lanes[lane + step]
  }

  (@owners, @position, @openings, @unseen) = (owners, position, openings, unseen)
}

// Once every run has been seen, this leaves each queue in its owner's lane, even past the bottom of
// the feed. It moves each lane's front from where it started to where it ends.
pub fn Lanes.finish(edit self, edit runs: [Run], edit fronts: [Int; width]) {
  while @openings != 0 {
    position = @position + @openings.trailing_zeros()
    fronts[position % @distance] = position
    @openings &= @openings - 1
  }

  while @waiting.first_lane() is some(lane) {
    run = @waiting.pop(lane)
    runs[run] = Run(runs[run].size(), lane)
    fronts[lane] += runs[run].size() * @distance
  }
}
