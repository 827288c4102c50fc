// A feed as a list of runs, which are stretches of neighboring items from one seller. A run is
// scheduled in one step, and a long stretch is simply several runs.

pub const max_lanes = 16
pub const max_run_size = 7
pub const row_size = max_run_size + 1

// Positions have to fit an i32, with room for a row of them past the bottom of the feed.
pub const max_items = (1 << 31) - 2 * row_size * max_lanes

pub type SmallDistance = Int where 2 <= it <= max_lanes

// A lane is every position that has the same remainder when it's divided by the distance.
pub type Lane = Int where 0 <= it < max_lanes
pub type RunSize = Int where 0 <= it <= max_run_size

// A run's size, and its lane once it has one, in a byte.
pub type Run { bits: u8 }

pub fn Run.new(size: RunSize, lane: Lane = 0) -> Run { Run { bits: u8(lane * 8 + size) } }
pub fn Run.size(self) -> RunSize { Int(@bits) % 8 }
pub fn Run.lane(self) -> Lane { Int(@bits) / 8 % max_lanes }

// Returns the run's size.
pub fn Run.put_in(edit self, lane: Lane) -> RunSize {
  size = @size()
  self = Run(size, lane)
  size
}

// The two lists are parallel, and in ranked order.
pub data Runs<K> { sellers: List<K>, runs: List<Run> }

pub fn Runs.with_room(item_count: Size) -> Runs<K> {
  var feed = Runs<K> { sellers: [], runs: [] }
  feed.sellers.reserve_exact(item_count)
  feed.runs.reserve_exact(item_count)
  feed
}

// Adds the runs of the feed's next items, none of them longer than `longest`.
pub inline fn Runs.read<K: Equal + Copy, T: Any>(
  edit self,
  items: [T],
  longest: RunSize,
  seller_of: fn(T) -> K,
) {
  require items.size > 0, longest > 0
  from items, seller_of

  var seller = seller_of(items[0])
  start = @runs.size
  @sellers.grow_by(items.size, seller)
  @runs.grow_by(items.size, Run(0))
  edit sellers = @sellers[start..start + items.size]
  edit runs = @runs[start..start + items.size]

  // Where a run ends can't be predicted, so each item stores its run so far, and nothing branches.
  var last = 0, size = 1
  for rank in 1..items.size {
    next = seller_of(items[rank])
    is_same = Int(next == seller)
    sellers[last] = replace(edit seller, next)
    runs[last] = Run(size)
    if size == longest {
      (last, size) = (last + 1, 1)
    } else {
      (last, size) = (last + 1 - is_same, (size & -is_same) + 1)
    }
  }

  sellers[last] = seller
  runs[last] = Run(size)
  @sellers.truncate(start + last + 1)
  @runs.truncate(start + last + 1)
}

// Writes the positions of the runs' items, and returns how many there are. A lane's *front* is the
// position that its next item takes.
//
// Each run writes a whole row, whatever its size, and the next overwrites what it didn't need. So
// `positions` needs a row to spare.
pub simd fn list_positions(
  runs: [Run],
  distance: SmallDistance,
  edit fronts: [u32; max_lanes],
  edit positions: [u32],
) -> Size {
  var count: Size = 0
  for run in runs {
    front = fronts[run.lane()]
    if front >= 1 << 31 { panic("a run starts inside the feed") }
    edit row = positions[count..count + row_size]
    for k in 0..row_size { row[k] = front + u32(k * distance) }
    fronts[run.lane()] = front + u32(run.size() * distance)
    count += run.size()
  }

  count
}
