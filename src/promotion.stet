// Promotes the sellers that the lanes would carry past the bottom of the feed.
//
// Rounds and due sellers are as in schedule.stet. The lanes' picks are right up to the first round
// that a due seller misses, which is usually near the bottom. There that seller takes the last
// slot, and since it's due in every later round too, that lane is *reserved* for it. The other
// lanes pick again from there, until nobody misses a round. Each pass reserves at least one more
// lane.

import ./board { Board }
import ./crowding { Crowding }
import ./lanes { Lanes, lanes_where }
import ./queues { Queue }
import ./runs as feed_runs { Run, Runs, SmallDistance, max_lanes, row_size }

// The bottom of the feed, where a run's lane no longer says where its items go.
pub data Tail { first_run: Size, positions: List<u32> }

pub type Outcome = fits(Tail) | too_crowded(Crowding)

// Finishes the lanes, which have seen all the runs of a feed of `size` items.
pub fn finish<K: Equal + Copy, width>(
  take lanes: Lanes<K, width>,
  edit feed: Runs<K>,
  size: Size,
) -> Outcome {
  var ends = [0; width]
  lanes.finish(edit feed.runs, edit ends)
  (sellers, runs) = (feed.sellers[..], feed.runs[..])
  var cursor = Cursor { run: runs.size, rank: size, fronts: ends }
  var due = List<Item>()
  var rounds_left = cursor.back_to_missed_round(lanes, sellers, runs, runs, 0, edit due)

  first_run = cursor.run
  var repair = Repair {
    distance: lanes.distance,
    size,
    sellers: sellers[first_run..],
    runs: runs[first_run..],
    pending: copy runs[first_run..],
    cursor: Cursor { ..cursor, run: 0 },
    first_rank: cursor.rank,
    positions: List.filled(size - cursor.rank + row_size, u32(0)),
  }

  for edit item in due { item.run -= first_run }
  while rounds_left > 0 {
    if not repair.promote(edit due, rounds_left) {
      return :too_crowded(crowding(due, rounds_left, size))
    }

    rounds_left = repair.pick_again(edit lanes, size - (rounds_left - 1) * lanes.distance, edit due)
  }

  repair.positions.truncate(size - cursor.rank)
  :fits(Tail { first_run, positions: take repair.positions })
}

// If the due sellers don't fit in a round, that's the top one, and they have the most items.
fn crowding(due: [Item], most: Int, size: Size) -> Crowding {
  best = due.min_by(item => item.rank) else panic("a seller missed the round")
  longest = Queue { first: u32(best.rank), size: u32(most) }
  Crowding { item_count: u32(size), longest, tied: u32(due.size) }
}

type Item { run: Size, rank: Size }

// A point between two runs, with the rank and the lanes' fronts there.
type Cursor<width> { run: Size, rank: Int, fronts: [Int; width] }

// Goes back from the bottom until it's above the first round that a due seller misses, or at
// `top_run`. Returns the number of rounds left then, or 0 if none is missed, and lists the next
// item of each seller that misses it.
simd fn Cursor.back_to_missed_round<width, K: Equal>(
  edit self,
  lanes: Lanes<K, width>,
  sellers: [K],
  runs: [Run],
  pending: [Run],
  top_run: Size,
  edit due: List<Item>,
) -> Int {
  (size, distance) = (@rank, lanes.distance)

  // An item is late if its seller's later ones can't fit below it. So those are late too, and the
  // seller ends up owning a lane that runs past the bottom.
  var fronts = copy @fronts
  late_lanes = lanes_where<width>(k => fronts[k] >= size + distance)
  if late_lanes == 0 { return 0 }

  // An owner's item is late from its deadline on, which is a round earlier for each late item.
  var deadlines = [size; width], first_late = [Item { run: 0, rank: 0 }; width], round_start = size
  var run: Size = @run, rank = @rank
  while run > top_run {
    if lanes_where<width>(k => fronts[k] >= round_start) == 0 { break }

    run -= 1
    (lane, count) = (pending[run].lane(), pending[run].size())
    end = @fronts[lane]
    front = end - count * distance
    @fronts[lane] = front

    // This second copy stays in a vector, for the test above.
    for k in 0..width {
      fronts[k] = if k == lane { front } else { fronts[k] }
    }

    owned = lanes_where<width>(k => lanes.owners[k] == sellers[run])
    if (owned & late_lanes) != 0 {
      owner = owned.trailing_zeros()
      if count > 0 and end - distance >= deadlines[owner] {
        deadlines[owner] -= count * distance
        first_late[owner] = Item { run, rank: rank - count }
        round_start = min(round_start, deadlines[owner])
      }
    }

    rank -= runs[run].size()
  }

  (@run, @rank) = (run, rank)
  var missing = lanes_where<width>(k => deadlines[k] == round_start)
  while missing != 0 {
    due.push(first_late[missing.trailing_zeros()])
    missing &= missing - 1
  }

  (size - round_start) / distance
}

// The work on a tail. An item is *settled* once it has its final position.
type Repair<K, width> {
  distance: SmallDistance,
  size: Size,
  sellers: [K],
  runs: [Run],
  // What's left of each run without its settled items, and its lane in the latest pass.
  pending: List<Run>,
  // Every run before this is settled.
  cursor: Cursor<width>,
  first_rank: Size,
  positions: List<u32>,
  // The run of each lane's last settled item.
  last_runs: [Size?; width] = [none; width],
  // No run from this one on has a settled item, unless it's before the cursor.
  untouched: Size = 0,
  reserved_count: Int = 0,
}

// Settles the feed to the end of the missed round, with the due sellers in its last open slots.
// Returns false if they don't fit, and then `due` has all of them.
fn Repair.promote<K: Equal, width>(edit self, edit due: List<Item>, rounds_left: Int) -> Bool {
  round_end = @size - (rounds_left - 1) * @distance
  (start, end) = (max(round_end - @distance, 0), round_end - @reserved_count)
  if end <= start { return false }
  picks = @settle_above(start)

  // A pick that loses its slot may be due as well, and then takes the slot from another.
  var cut = end
  while end - cut < due.size {
    if cut == start { return false }
    cut -= 1
    if picks[cut % @distance] is some(item) and @items_left(item.run) == rounds_left {
      due.push(item)
    }
  }

  for position in start..cut {
    @settle(
      picks[position % @distance] else panic("no slot is empty until one is missed"),
      position,
    )
  }

  due.sort_by(item => item.rank)
  for position in cut..end {
    best = due.find_where(item => not @is_resting(item.run, position, end))
    @settle(due.remove(best else panic("some due seller has rested")), position)
  }

  @reserved_count += end - cut
  for position in end..round_end {
    @settle(picks[position % @distance] else panic("a reserved lane is full"), position)
  }

  true
}

// Has the open lanes pick again from `position`, and finds the next round that's missed.
fn Repair.pick_again<K: Equal + Copy, width>(
  edit self,
  edit lanes: Lanes<K, width>,
  position: Int,
  edit due: List<Item>,
) -> Int {
  if position == @size { return 0 }

  first_owner = @last_runs[0] else panic("the top position is settled")
  for lane in 0..@distance {
    lanes.set_owner(lane, @sellers[@last_runs[lane] else first_owner])
  }

  // When every seller is due, the one that's left can only keep to its lane anyway.
  lanes.restart(position, @cursor.run, max(@distance - @reserved_count, 1), lanes.pass)
  lanes.advance(@sellers, edit @pending, () => {})
  var bottom = Cursor { run: @runs.size, rank: @size, fronts: @cursor.fronts }
  lanes.finish(edit @pending, edit bottom.fronts)
  rounds_left = bottom.back_to_missed_round(lanes, @sellers, @runs, @pending, @cursor.run, edit due)
  @settle_before(bottom)
  rounds_left
}

// Settles the lanes' picks above `end`, and returns each lane's next pick.
fn Repair.settle_above(edit self, end: Int) -> [Item?; width] {
  var picks: [Item?; width] = [none; width], found = 0, rank = @cursor.rank
  for run in @cursor.run..@runs.size {
    rank += @runs[run].size()
    lane = @pending[run].lane()
    var left: Int = @pending[run].size(), front = @cursor.fronts[lane]
    while left > 0 and front < end {
      @positions[rank - left - @first_rank] = u32(front)
      @last_runs[lane] = run
      front += @distance
      left -= 1
    }

    @untouched = max(@untouched, run + 1)
    @pending[run] = Run(left, lane)
    @cursor.fronts[lane] = front
    if left > 0 and picks[lane] is none {
      picks[lane] = Item { run, rank: rank - left }
      found += 1
      if found == @distance { break }
    }
  }

  picks
}

// Settles all that's left of the runs before `end`, and moves the cursor there.
fn Repair.settle_before(edit self, end: Cursor<width>) {
  // Whole rows are quicker to write, but they'd overwrite any later items that are settled.
  while @cursor.run < min(@untouched, end.run) {
    run = @pending[@cursor.run]
    @cursor.rank += @runs[@cursor.run].size()
    @cursor.run += 1
    for rank in @cursor.rank - run.size()..@cursor.rank {
      @positions[rank - @first_rank] = u32(@cursor.fronts[run.lane()])
      @cursor.fronts[run.lane()] += @distance
    }
  }

  if @cursor.run < end.run {
    var fronts = [u32(0); max_lanes]
    for lane in 0..width { fronts[lane] = u32(@cursor.fronts[lane]) }
    _ = feed_runs.list_positions(
      @pending[@cursor.run..end.run],
      @distance,
      edit fronts,
      edit @positions[@cursor.rank - @first_rank..],
      proof_only([]),
      proof_only(Board.new(2)),
    )
  }

  @cursor = end
}

fn Repair.settle(edit self, item: Item, position: Int) {
  lane = position % @distance
  @positions[item.rank - @first_rank] = u32(position)
  @pending[item.run] = Run(@pending[item.run].size() - 1)
  @untouched = max(@untouched, item.run + 1)
  @last_runs[lane] = item.run
  @cursor.fronts[lane] = position + @distance
}

// How many items a run's seller has left, if that's its first pending run.
simd fn Repair.items_left<K: Equal, width>(self, first_run: Size) -> Int {
  var count = 0
  for run in first_run..@pending.size {
    count += if @sellers[run] == @sellers[first_run] { @pending[run].size() } else { 0 }
  }

  count
}

// Whether a run's seller took a later slot than this position's, in the round before.
fn Repair.is_resting<K: Equal, width>(self, run: Size, position: Int, end: Int) -> Bool {
  for later in position + 1..end {
    if @last_runs[later % @distance] is some(last) and @sellers[last] == @sellers[run] {
      return true
    }
  }

  false
}
