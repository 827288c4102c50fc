// What the lanes do, an item at a time and with no queues. It's all proof, and none of it runs.
//
// Items are taken in ranked order. One whose seller owns a lane goes to the end of that lane. Any
// other goes to the open lane that ends highest up, and its seller becomes the owner.

import ../../proofs/rules { is_spaced }

// Positions are nowhere near this, even when every item is in one lane.
pub const far = 1 << 40

pub spec data Board {
  sellers: List<Int>,
  distance: Int,
  // The positions above this were settled before the lanes started.
  top: Int,
  // A lane that isn't open keeps its owner.
  is_open: List<Bool>,
  // Each rank's position, or -1. Below `seen`, only the settled items have one.
  positions: List<Int>,
  seen: Int,
  // For each lane, the position that its next item takes, and the seller of its last.
  fronts: List<Int>,
  owners: List<Int>,
  // No open lane's front is above this, and no lane has changed owner here or below.
  floor: Int,
}

// The board for a feed with no items.
pub spec fn Board.new(distance: Int) -> Board {
  lanes = range_list(0, distance)
  Board {
    sellers: [],
    distance,
    top: 0,
    is_open: lanes.map(_ => true),
    positions: [],
    seen: 0,
    fronts: lanes,
    owners: lanes.map(_ => 0),
    floor: 0,
  }
}

pub spec fn lane_of(position: Int, distance: Int) -> Int {
  opaque

  claim distance < 1 or 0 <= result < distance
  claim if 0 <= position < distance { result == position }

  if distance < 1 { 0 } else { position.floor_mod(distance) }
}

pub proof fn lanes_repeat(above: Int, below: Int, distance: Int) {
  about lane_of(above, distance), lane_of(below, distance)

  claim if above < below < above + distance { lane_of(above, distance) != lane_of(below, distance) }
  claim if below == above + distance { lane_of(above, distance) == lane_of(below, distance) }
}

pub proof fn lane_after_rounds(position: Int, rounds: Int, distance: Int) {
  require rounds >= 0

  claim lane_of(position + rounds * distance, distance) == lane_of(position, distance)

  if rounds > 0 { lane_after_rounds(position, rounds - 1, distance) }
}

pub proof fn lane_is_remainder(position: Int, distance: Int) {
  require position >= 0, distance >= 1

  claim lane_of(position, distance) == position % distance
}

// The first position from `top` on that's in this lane.
pub spec fn slot_in(lane: Int, top: Int, distance: Int) -> Int {
  opaque

  claim if 0 <= lane < distance {
    top <= result < top + distance and lane_of(result, distance) == lane
  }

  if distance < 1 { return top }
  same_round = top - lane_of(top, distance) + lane
  proof unfold lane_of(top, distance)
  proof unfold lane_of(same_round, distance)
  proof lanes_repeat(same_round, same_round + distance, distance)
  if same_round < top { same_round + distance } else { same_round }
}

// The rank of the item at a position, or -1.
pub spec fn item_at(positions: [Int], position: Int) -> Int {
  opaque

  claim if result == -1 {
    not positions.has(position)
  } else {
    0 <= result < positions.size and positions[result] == position
  }

  positions.find(position) else -1
}

pub spec fn Board.has_shape(self) -> Bool {
  2 <= @distance <= 16
    and @fronts.size == @distance
    and @owners.size == @distance
    and @is_open.size == @distance
    and @positions.size == @sellers.size
    and 0 <= @seen <= @sellers.size < 1 << 31
    and 0 <= @top <= @floor
    and @top <= @sellers.size
}

pub spec fn Board.lane(self, rank: Int) -> Int {
  require 0 <= rank < @positions.size

  lane_of(@positions[rank], @distance)
}

pub spec fn Board.is_used(self, lane: Int) -> Bool {
  0 <= lane < @fronts.size and @fronts[lane] >= @distance
}

// From here down, a lane has had its present owner.
pub spec fn Board.limit(self, lane: Int) -> Int {
  if 0 <= lane < @is_open.size and @is_open[lane] { @floor } else { @top }
}

// The item's seller has owned its lane ever since.
pub spec fn Board.is_held(self, rank: Int) -> Bool {
  0 <= rank < @positions.size
    and @positions[rank] >= 0
    and @positions[rank] + @distance >= @limit(@lane(rank))
}

pub spec fn Board.is_sound(self) -> Bool {
  @has_shape()
    and @are_lanes_sound()
    and @are_items_sound()
    and @are_pairs_sound()
    and @has_no_gaps()
    and @waits_fairly()
}

pub spec fn Board.are_lanes_sound(self) -> Bool {
  @has_shape() and every lane in 0..@distance {
    lane_of(@fronts[lane], @distance) == lane
      and @limit(lane) <= @fronts[lane] < @top + 16 * (@seen + 1)
      and (if @is_used(lane) { lane < @floor } else { @is_open[lane] })
      and (@is_open[lane] or @top > 0)
  }
}

pub spec fn Board.are_items_sound(self) -> Bool {
  @has_shape() and every rank in 0..@sellers.size {
    position = @positions[rank]
    (if rank < @seen { position >= 0 } else { -1 <= position < @top })
      and position < @fronts[@lane(rank)]
      and (if @is_held(rank) { @sellers[rank] == @owners[@lane(rank)] })
  }
}

pub spec fn Board.are_pairs_sound(self) -> Bool {
  opaque

  @has_shape() and every later in 0..@sellers.size {
    every rank in 0..later { @is_pair_sound(rank, later) }
  }
}

pub spec fn Board.is_pair_sound(self, rank: Int, later: Int) -> Bool {
  require 0 <= rank < later < @positions.size == @sellers.size

  (first, second) = (@positions[rank], @positions[later])
  share_lane = @lane(rank) == @lane(later)
  second < 0
    or (first != second
      and (if share_lane and second >= @top { first < second })
      and (if @sellers[rank] == @sellers[later] {
        0 <= first and first + @distance <= second and (share_lane or not @is_held(rank))
      }))
}

pub spec fn Board.has_no_gaps(self) -> Bool {
  opaque

  @has_shape() and every position in 0..far {
    position >= @fronts[lane_of(position, @distance)] or item_at(@positions, position) >= 0
  }
}

// The item comes just one round after another of its seller's.
pub spec fn Board.is_chained(self, rank: Int) -> Bool {
  0 <= rank < @positions.size == @sellers.size
    and @positions[rank] >= @distance
    and every above in 0..@sellers.size {
      if @positions[above] == @positions[rank] - @distance { @sellers[above] == @sellers[rank] }
    }
}

// Only such an item can be below a worse one in an open lane.
pub spec fn Board.waits_fairly(self) -> Bool {
  opaque

  @has_shape() and every rank in 0..@sellers.size { @is_chained(rank) or @is_unpassed(rank) }
}

pub spec fn Board.is_unpassed(self, rank: Int) -> Bool {
  require @has_shape(), 0 <= rank < @sellers.size

  @positions[rank] < @limit(@lane(rank)) and every worse in rank + 1..@sellers.size {
    not (@top <= @positions[worse] < @positions[rank] and @is_open[@lane(worse)])
  }
}

pub proof fn pair_is_sound(board: Board, rank: Int, later: Int) {
  require board.has_shape(), board.are_pairs_sound(), 0 <= rank < later < board.sellers.size

  claim board.is_pair_sound(rank, later)
}

pub proof fn no_gap_at(board: Board, position: Int) {
  require board.is_sound(), 0 <= position < board.fronts[lane_of(position, board.distance)]

  claim item_at(board.positions, position) >= 0
}

// A feed that's already spaced has been left as it is so far.
pub spec fn Board.spares_spaced(self) -> Bool {
  opaque

  @has_shape()
    and if @top == 0 and is_spaced(@sellers, @distance) {
      every rank in 0..@seen { @positions[rank] == rank }
    }
}

// Whether the next item may go in this lane, if it's this seller's.
pub spec fn Board.allows(self, seller: Int, lane: Int) -> Bool {
  @has_shape()
    and 0 <= lane < @distance
    and (@is_owner(seller, lane)
      or (@is_highest(lane) and every other in 0..@distance { not @is_owner(seller, other) }))
}

pub spec fn Board.is_highest(self, lane: Int) -> Bool {
  @has_shape()
    and 0 <= lane < @distance
    and @is_open[lane]
    and every other in 0..@distance { not @is_open[other] or @fronts[lane] <= @fronts[other] }
}

pub spec fn Board.is_owner(self, seller: Int, lane: Int) -> Bool {
  @is_used(lane) and lane < @owners.size and @owners[lane] == seller
}

// Takes the next item, and puts it in this lane unless it's settled.
spec fn Board.with_item(self, lane: Int) -> Board {
  if not (@has_shape() and @seen < @sellers.size) { return self }
  if @positions[@seen] >= 0 or not (0 <= lane < @distance) {
    return Board { ..self, seen: @seen + 1 }
  }

  (seller, front) = (@sellers[@seen], @fronts[lane])
  Board {
    ..self,
    positions: @positions.with_item_at(@seen, front),
    seen: @seen + 1,
    fronts: @fronts.with_item_at(lane, front + @distance),
    owners: @owners.with_item_at(lane, seller),
    floor: if @is_owner(seller, lane) { @floor } else { front + 1 },
  }
}

pub spec fn Board.with_items(self, count: Int, lane: Int) -> Board {
  opaque

  decreases count

  if count <= 0 { self } else { @with_item(lane).with_items(count - 1, lane) }
}

pub spec fn Board.has_same_setup(self, other: Board) -> Bool {
  @sellers == other.sellers
    and @distance == other.distance
    and @top == other.top
    and @is_open == other.is_open
}

// The last item in a lane that's used is its owner's.
pub proof fn last_is_held(board: Board, lane: Int) {
  require board.is_sound(), board.is_used(lane)

  spec last = item_at(board.positions, board.fronts[lane] - board.distance)
  claim board.is_held(last)
    and board.lane(last) == lane
    and board.sellers[last] == board.owners[lane]
}

// An owner's items all end in its lane, so it has no other.
pub proof fn owner_keeps_to_lane(board: Board, lane: Int, rank: Int) {
  require board.is_sound(),
    0 <= rank < board.sellers.size,
    board.is_owner(board.sellers[rank], lane)
  require board.positions[rank] >= 0

  claim board.positions[rank] + board.distance <= board.fronts[lane]
  claim if board.is_held(rank) { board.lane(rank) == lane }

  last_is_held(board, lane)
}

pub proof fn owners_differ(board: Board, seller: Int, lane: Int, other: Int) {
  require board.is_sound(), board.is_owner(seller, lane), board.is_owner(seller, other)

  claim lane == other

  owner_keeps_to_lane(board, lane, item_at(board.positions, board.fronts[other] - board.distance))
}

proof fn item_keeps_sound(board: Board, lane: Int) {
  require board.is_sound(), board.spares_spaced(), board.seen < board.sellers.size
  require board.positions[board.seen] >= 0 or board.allows(board.sellers[board.seen], lane)

  spec after = board.with_item(lane)
  claim after.is_sound() and after.spares_spaced()

  if board.positions[board.seen] < 0 {
    item_keeps_items(board, lane)
    prove every later in 0..board.sellers.size {
      every rank in 0..later { after.is_pair_sound(rank, later) }
    } by {
      item_keeps_pair(board, lane, rank, later)
    }

    prove every rank in 0..board.sellers.size {
      after.is_chained(rank) or after.is_unpassed(rank)
    } by {
      item_waits_fairly(board, lane, rank)
    }

    if board.top == 0 and is_spaced(board.sellers, board.distance) {
      spaced_item_stays(board, lane)
    }
  }
}

spec fn Board.places_in(self, lane: Int) -> Bool {
  @is_sound() and @seen < @sellers.size and @positions[@seen] < 0 and @allows(@sellers[@seen], lane)
}

proof fn item_keeps_items(board: Board, lane: Int) {
  require board.places_in(lane)

  spec after = board.with_item(lane)
  claim after.are_lanes_sound() and after.are_items_sound() and after.floor >= board.floor
}

proof fn item_keeps_pair(board: Board, lane: Int, rank: Int, later: Int) {
  require board.places_in(lane), 0 <= rank < later < board.sellers.size

  claim board.with_item(lane).is_pair_sound(rank, later)

  if later == board.seen and board.is_owner(board.sellers[rank], lane) {
    owner_keeps_to_lane(board, lane, rank)
  }
}

proof fn item_waits_fairly(board: Board, lane: Int, rank: Int) {
  require board.places_in(lane), 0 <= rank < board.sellers.size

  spec after = board.with_item(lane)
  claim after.is_chained(rank) or after.is_unpassed(rank)
}

proof fn spaced_item_stays(board: Board, lane: Int) {
  require board.places_in(lane), board.spares_spaced()
  require board.top == 0 and is_spaced(board.sellers, board.distance)

  claim board.fronts[lane] == board.seen

  spec (rank, front) = (board.seen, board.fronts[lane])
  if front < rank {
    prove board.positions[front] < board.fronts[board.lane(front)]
  }

  if board.is_owner(board.sellers[rank], lane) {
    last_is_held(board, lane)
  } else if front > rank {
    prove board.is_open[lane_of(rank, board.distance)]
  }
}

// Of the items from `start` to `end`, all but the last `count` are settled.
pub spec fn Board.awaits_run(self, start: Int, end: Int, count: Int) -> Bool {
  0 <= start <= end - count <= end <= @positions.size
    and every rank in start..end { (@positions[rank] < 0) == (rank >= end - count) }
}

// It's `before` after a run of `size` items, of which the last `count` went in this lane.
pub spec fn Board.follows(self, before: Board, size: Int, count: Int, lane: Int) -> Bool {
  require before.has_shape(), 0 <= count <= size <= before.sellers.size - before.seen

  end = before.seen + size
  @is_sound()
    and @spares_spaced()
    and @has_same_setup(before)
    and @seen == end
    and (every other in 0..@distance {
      if other == lane and count > 0 {
        @fronts[lane] == before.fronts[lane] + count * @distance
          and @owners[lane] == @sellers[before.seen]
      } else {
        @fronts[other] == before.fronts[other] and @owners[other] == before.owners[other]
      }
    })
    and every rank in 0..@sellers.size {
      if end - count <= rank < end {
        @positions[rank] >= @top and @lane(rank) == lane
      } else {
        @positions[rank] == before.positions[rank]
      }
    }
}

// The same items are settled as on `before`, and in the same places.
pub spec fn Board.continues(self, before: Board) -> Bool {
  @has_same_setup(before)
    and @positions.size == before.positions.size
    and every rank in 0..@positions.size {
      @positions[rank] == before.positions[rank]
        or (@positions[rank] >= @top and before.positions[rank] < 0)
    }
}

pub proof fn run_keeps_sound(board: Board, size: Int, count: Int, lane: Int) {
  spec end = board.seen + size

  require board.is_sound(), board.spares_spaced(), board.awaits_run(board.seen, end, count)
  require every rank in board.seen..end { board.sellers[rank] == board.sellers[board.seen] }
  require count == 0 or board.allows(board.sellers[board.seen], lane)
  decreases size

  claim board.with_items(size, lane).follows(board, size, count, lane)

  if size > 0 {
    item_keeps_sound(board, lane)
    run_keeps_sound(board.with_item(lane), size - 1, min(count, size - 1), lane)
  }
}

// Nothing but the settled items has been placed, and this many of the next positions are open.
pub spec fn Board.starts_with(self, open_count: Int) -> Bool {
  @has_shape() and every lane in 0..@distance {
    @top <= @fronts[lane] < @top + @distance
      and @is_open[lane] == (@fronts[lane] < @top + open_count)
  }
}

// The board for a longer feed.
pub spec fn Board.with_sellers(self, sellers: [Int]) -> Board {
  positions = range_list(0, sellers.size).map(rank => @positions.get(rank) else -1)
  Board { ..self, sellers, positions }
}

pub proof fn more_items_keep_sound(board: Board, sellers: [Int]) {
  require board.is_sound(),
    board.spares_spaced(),
    board.sellers.is_prefix_of(sellers),
    sellers.size < 1 << 31

  spec after = board.with_sellers(sellers)
  claim after.is_sound() and after.spares_spaced()

  prove every later in 0..sellers.size {
    every rank in 0..later { after.is_pair_sound(rank, later) }
  }

  prove every position in 0..far {
    position >= board.fronts[lane_of(position, board.distance)]
      or item_at(after.positions, position) >= 0
  } by {
    prove after.positions[item_at(board.positions, position)] == position
  }

  prove every rank in 0..sellers.size { after.is_chained(rank) or after.is_unpassed(rank) }
}

// Every item has a position, though it may be past the bottom of the feed.
pub spec fn Board.is_complete(self) -> Bool { @is_sound() and @seen == @sellers.size }

// Of the items from `start` to `end`, the last `count` are in this lane, and the rest were settled.
pub spec fn Board.has_run(self, start: Int, end: Int, count: Int, lane: Int) -> Bool {
  0 <= start <= end - count <= end <= @positions.size
    and 0 <= lane < @distance
    and every rank in start..end {
      if rank < end - count {
        0 <= @positions[rank] < @top
      } else {
        @positions[rank] >= @top and @lane(rank) == lane
      }
    }
}

// These are what the fronts were when the board had seen this many items.
pub spec fn Board.had_fronts(self, fronts: [Int], seen: Int) -> Bool {
  @has_shape()
    and fronts.size >= @distance
    and 0 <= seen <= @sellers.size
    and (every lane in 0..@distance {
      lane_of(fronts[lane], @distance) == lane and @top <= fronts[lane] <= @fronts[lane]
    })
    and every rank in 0..@sellers.size {
      (@positions[rank] < fronts[@lane(rank)]) == (rank < seen or @positions[rank] < @top)
    }
}

// So a run's positions can be worked out again from its size and its lane, going either way.
pub proof fn run_moves_front(
  board: Board,
  before: [Int],
  after: [Int],
  start: Int,
  end: Int,
  count: Int,
  lane: Int,
) {
  require board.is_complete(), board.has_run(start, end, count, lane)
  require before.size >= board.distance,
    after == before.with_item_at(lane, before[lane] + count * board.distance)
  require board.had_fronts(before, start) or board.had_fronts(after, end)
  decreases count

  claim board.had_fronts(before, start) and board.had_fronts(after, end)
  claim every rank in end - count..end {
    board.positions[rank] == before[lane] + (rank - (end - count)) * board.distance
  }

  if count > 0 {
    spec between = before.with_item_at(lane, after[lane] - board.distance)
    if board.had_fronts(before, start) {
      run_moves_front(board, before, between, start, end - 1, count - 1, lane)
      item_moves_front(board, between, after, end - 1)
    } else {
      item_moves_front_back(board, between, after, end - 1)
      run_moves_front(board, before, between, start, end - 1, count - 1, lane)
    }
  }
}

spec fn Board.passes_item(self, before: [Int], after: [Int], rank: Int) -> Bool {
  @is_complete()
    and 0 <= rank < @sellers.size
    and @positions[rank] >= @top
    and before.size >= @distance
    and after == before.with_item_at(@lane(rank), before[@lane(rank)] + @distance)
}

proof fn item_moves_front(board: Board, before: [Int], after: [Int], rank: Int) {
  require board.passes_item(before, after, rank), board.had_fronts(before, rank)

  spec front = before[board.lane(rank)]
  claim board.positions[rank] == front and board.had_fronts(after, rank + 1)
}

proof fn item_moves_front_back(board: Board, before: [Int], after: [Int], rank: Int) {
  require board.passes_item(before, after, rank), board.had_fronts(after, rank + 1)

  spec front = before[board.lane(rank)]
  claim board.positions[rank] == front and board.had_fronts(before, rank)

  no_gap_at(board, front)
}

pub proof fn positions_differ(board: Board, rank: Int) {
  require board.is_sound(), 0 <= rank < board.sellers.size, board.positions[rank] >= 0

  claim every other in 0..board.sellers.size {
    other == rank or board.positions[other] != board.positions[rank]
  }
}
