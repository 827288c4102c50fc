// A feed as a list of runs, which are stretches of neighboring items from one seller. A run is
// scheduled in one step, and a long stretch is simply several runs.

import ../proofs/rules { numbers_stand_for }
import ./proofs/board { Board, run_moves_front }

pub const max_lanes = 16
pub const max_run_size = 7
pub const row_size = max_run_size + 1

// Positions have to fit an i32, with room for a row of them past the bottom of the feed.
pub const max_narrow_items = (1 << 31) - 2 * row_size * max_lanes

pub type SmallDistance = Int where 2 <= it <= max_lanes

// A lane is every position that has the same remainder when it's divided by the distance.
pub type Lane = Int where 0 <= it < max_lanes
pub type RunSize = Int where 0 <= it <= max_run_size

// A run's size, and its lane once it has one, in a byte.
pub type Run { bits: u8 }

pub fn Run.new(size: RunSize, lane: Lane = 0) -> Run {
  claim result.size() == size and result.lane() == lane

  Run { bits: u8(lane * 8 + size) }
}

pub fn Run.size(self) -> RunSize { Int(@bits) % 8 }
pub fn Run.lane(self) -> Lane { Int(@bits) / 8 % max_lanes }

// Returns the run's size.
pub fn Run.put_in(edit self, lane: Lane) -> RunSize {
  claim result == (old self).size() == @size() and @lane() == lane

  size = @size()
  self = Run(size, lane)
  size
}

// The two lists are parallel, and in ranked order.
pub data Runs<K> {
  sellers: List<K>,
  runs: List<Run>,
  // For proofs: each item's seller, and the rank where each run starts and the last one ends.
  seen: ProofOnly<Seen<K>> = proof_only(Seen<K> { sellers: [] }),
  starts: ProofOnly<List<Int>> = proof_only([0]),
}

// A ProofOnly list of texts would have to be shown short enough for code, and a spec type needn't.
pub spec data Seen<K: Exact> { sellers: List<K> }

// How a feed, or the bottom part of one, is cut into runs. Each item's seller is a number.
pub spec data Cut { sellers: List<Int>, starts: List<Int> }

pub spec fn Cut.is_sound(self) -> Bool {
  @sellers.size <= max_narrow_items and is_cut(@sellers, @starts, @sellers.size)
}

spec fn is_cut<K: Exact + Equal>(sellers: [K], starts: [Int], end: Int) -> Bool {
  starts.size >= 1
    and starts[starts.size - 1] == end
    and end <= sellers.size
    and (every later in 0..starts.size {
      later <= starts[later] <= end and every run in 0..later { starts[run] < starts[later] }
    })
    and every run in 0..starts.size - 1 {
      every rank in starts[run]..starts[run + 1] { sellers[rank] == sellers[starts[run]] }
    }
}

pub spec fn Cut.seller(self, run: Int) -> Int {
  if 0 <= run < @starts.size and 0 <= @starts[run] < @sellers.size {
    @sellers[@starts[run]]
  } else {
    -1
  }
}

// The run that has this item.
pub spec fn Cut.run_of(self, rank: Int) -> Int {
  opaque

  claim if @is_sound() and @starts[0] <= rank < @sellers.size {
    0 <= result < @starts.size - 1 and @starts[result] <= rank < @starts[result + 1]
  }

  (@starts.find_where(start => start > rank) else 0) - 1
}

// These are the runs' sellers, as the code has them.
pub spec fn Cut.has_sellers<K: Exact + Equal>(self, sellers: [K]) -> Bool {
  sellers.size == @starts.size - 1 and every a in 0..sellers.size {
    every b in 0..sellers.size { (sellers[a] == sellers[b]) == (@seller(a) == @seller(b)) }
  }
}

pub spec fn Cut.has_sizes(self, runs: [Run], longest: Int) -> Bool {
  runs.size == @starts.size - 1 and every run in 0..runs.size {
    1 <= runs[run].size() == @starts[run + 1] - @starts[run] and runs[run].size() <= longest
  }
}

// From `first` on, each run has the size and the lane that the board gave it.
pub spec fn are_on_board(runs: [Run], starts: [Int], first: Int, board: Board) -> Bool {
  starts.size == runs.size + 1 and first >= 0 and every run in first..runs.size {
    board.has_run(starts[run], starts[run + 1], runs[run].size(), runs[run].lane())
  }
}

pub spec fn Runs.cut<K: Equal>(self) -> Cut {
  Cut { sellers: numbering(@seen.sellers), starts: @starts }
}

// A seller's number is the rank of its first item, so reading more items doesn't change it.
pub spec fn numbering<K: Exact + Equal>(sellers: [K]) -> [Int] {
  opaque

  claim result.size == sellers.size and every rank in 0..sellers.size {
    0 <= result[rank] <= rank
      and sellers[result[rank]] == sellers[rank]
      and every above in 0..result[rank] { sellers[above] != sellers[rank] }
  }

  sellers.map(seller => sellers.find(seller) else 0)
}

pub proof fn numbers_are_kept<K: Exact + Equal>(before: [K], sellers: [K]) {
  require before.is_prefix_of(sellers)

  claim numbering(before).is_prefix_of(numbering(sellers))
}

pub spec fn Runs.is_sound<K: Equal>(self, longest: Int) -> Bool {
  @seen.sellers.size <= max_narrow_items
    and spells(@sellers, @runs, @seen.sellers, @starts, @runs.size, longest)
    and @sellers.size == @runs.size
    and @starts[@runs.size] == @seen.sellers.size
}

// The first `count` runs are right.
spec fn spells<K: Exact + Equal>(
  sellers: [K],
  runs: [Run],
  ranked: [K],
  starts: [Int],
  count: Int,
  longest: Int,
) -> Bool {
  0 <= count <= min(sellers.size, runs.size)
    and starts.size == count + 1
    and starts[0] == 0
    and is_cut(ranked, starts, starts[count])
    and every run in 0..count {
      sellers[run] == ranked[starts[run]]
        and 1 <= runs[run].size() == starts[run + 1] - starts[run]
        and runs[run].size() <= longest
    }
}

pub proof fn runs_are_cut<K: Equal>(feed: Runs<K>, longest: Int) {
  require feed.is_sound(longest)

  spec cut = feed.cut()
  claim numbers_stand_for(cut.sellers, feed.seen.sellers) and cut.starts[0] == 0
  claim cut.is_sound() and cut.has_sellers(feed.sellers) and cut.has_sizes(feed.runs, longest)
}

pub fn Runs.with_room(item_count: Size) -> Runs<K> {
  claim result.sellers.size == 0,
    result.runs.size == 0,
    result.seen.sellers.size == 0,
    result.starts == [0]

  var feed = Runs<K> { sellers: [], runs: [] }
  feed.sellers.reserve_exact(item_count)
  feed.runs.reserve_exact(item_count)
  feed
}

// Adds the runs of the feed's next items, none of them longer than `longest`.
internal inline fn Runs.read<K: Equal + Copy, T: Any>(
  edit self,
  items: [T],
  longest: RunSize,
  seller_of: fn(T) -> K,
) {
  require items.size > 0, longest > 0
  proved require @is_sound(longest), @seen.sellers.size + items.size <= max_narrow_items
  from items, seller_of

  claim @is_sound(longest)
    and @seen.sellers.size == old @seen.sellers.size + items.size
    and @follows(old self)
  claim @seen.sellers == old @seen.sellers + items.map(seller_of)

  var seller = seller_of(items[0])
  start = @runs.size
  @sellers.grow_by(items.size, seller)
  @runs.grow_by(items.size, Run(0))
  spec var ranked = @seen.sellers + [seller]
  spec var starts = @starts
  edit sellers = @sellers[start..start + items.size]
  edit runs = @runs[start..start + items.size]

  // Where a run ends can't be predicted, so each item stores its run so far, and nothing branches.
  var last = 0, size = 1
  for rank in 1..items.size {
    invariant 0 <= last < rank, 1 <= size <= longest, ranked.size == old @seen.sellers.size + rank
    invariant spells(
      old @sellers + sellers,
      old @runs + runs,
      ranked,
      starts,
      start + last,
      longest,
    )
    invariant starts[start + last] == ranked.size - size
    invariant every at in ranked.size - size..ranked.size { ranked[at] == seller }

    next = seller_of(items[rank])
    is_same = Int(next == seller)
    spec starts = if size == longest or next != seller { starts + [ranked.size] } else { starts }
    spec ranked = ranked + [next]
    sellers[last] = replace(edit seller, next)
    runs[last] = Run(size)
    if size == longest {
      (last, size) = (last + 1, 1)
    } else {
      (last, size) = (last + 1 - is_same, (size & -is_same) + 1)
    }
  }

  sellers[last] = seller
  runs[last] = Run(size)
  @sellers.truncate(start + last + 1)
  @runs.truncate(start + last + 1)
  @starts = proof_only(starts + [ranked.size])
  @seen = proof_only(Seen { sellers: ranked })
}

// It has all that `before` had, and at least one more run.
pub spec fn Runs.follows<K: Equal>(self, before: Runs<K>) -> Bool {
  before.runs.size < @runs.size
    and before.sellers.is_prefix_of(@sellers)
    and before.runs.is_prefix_of(@runs)
    and before.seen.sellers.is_prefix_of(@seen.sellers)
    and before.starts.is_prefix_of(@starts)
}

// Each item's seller, in ranked order.
internal fn Runs.item_sellers<K: Equal + Copy>(take self) -> List<K> {
  proved require @is_sound(max_run_size)

  claim result == (old self).seen.sellers

  var sellers = List<K>()
  for index, run in @runs {
    invariant sellers == @seen.sellers[..@starts[index]]

    sellers.grow_by(run.size(), @sellers[index])
  }

  sellers
}

// Writes the positions of the runs' items, and returns how many there are. A lane's *front* is the
// position that its next item takes.
//
// Each run writes a whole row, whatever its size, and the next overwrites what it didn't need. So
// `positions` needs a row to spare. `starts` has each run's first rank, and then the last one's
// end.
internal simd fn list_positions(
  runs: [Run],
  distance: SmallDistance,
  edit fronts: [u32; max_lanes],
  edit positions: [u32],
  starts: ProofOnly<List<Int>>,
  board: ProofOnly<Board>,
) -> Size {
  spec first = starts[0]
  spec end = starts[runs.size]
  proved require board.is_complete(),
    board.distance == distance,
    are_on_board(runs, starts, 0, board)
  proved require board.had_fronts(fronts, first), end - first + row_size <= positions.size
  proved require every run in 0..runs.size {
    starts[run + 1] - starts[run] == runs[run].size() >= 1 and starts[run + 1] <= end
  }

  proved require end <= board.sellers.size,
    every rank in first..end { board.positions[rank] < max_narrow_items }

  claim result == end - first and board.had_fronts(fronts, end)
  claim every at in 0..result { positions[at] == board.positions[first + at] }
  claim every at in result + row_size..positions.size { positions[at] == (old positions)[at] }

  var count: Size = 0
  for index, run in runs {
    invariant count == starts[index] - first, board.had_fronts(fronts, starts[index])

    front = fronts[run.lane()]
    spec before: [Int] = fronts
    proof run_moves_front(
      board,
      before,
      before.with_item_at(run.lane(), front + run.size() * distance),
      starts[index],
      starts[index + 1],
      run.size(),
      run.lane(),
    )
    if front >= 1 << 31 { panic("a run starts inside the feed") }
    edit row = positions[count..count + row_size]
    for k in 0..row_size { row[k] = front + u32(k * distance) }
    fronts[run.lane()] = front + u32(run.size() * distance)
    count += run.size()
  }

  count
}
