// Why a missed round can be mended, and the lanes started again below it. It's all proof, and none
// of it runs. `places` has each settled item's final position, and -1 for the others.

import ./board as boards { Board, item_at, lane_of, no_gap_at, pair_is_sound, slot_in }
import ./lateness { is_late, is_late_by, is_on_course, is_orderly, leaves_room }
import ../../proofs/counting { fewer_are_left }
import ../../proofs/rules { is_reordering, keeps_apart, left_from }

// The settled items fill the positions above `end`, and keep the rules among themselves.
pub spec fn is_settled(places: [Int], sellers: [Int], distance: Int, end: Int) -> Bool {
  opaque

  places.size == sellers.size
    and (every place in places { -1 <= place < end })
    and (every position in 0..end { item_at(places, position) >= 0 })
    and every later in 0..places.size {
      every rank in 0..later {
        places[later] < 0
          or (places[rank] != places[later]
            and if sellers[rank] == sellers[later] {
              0 <= places[rank] and places[rank] + distance <= places[later]
            })
      }
    }
}

// It's the first item that its seller has left, and that seller has rested.
pub spec fn may_settle(
  places: [Int],
  sellers: [Int],
  distance: Int,
  rank: Int,
  position: Int,
) -> Bool {
  0 <= rank < places.size == sellers.size and places[rank] == -1 and every above in 0..rank {
    if sellers[above] == sellers[rank] { 0 <= places[above] <= position - distance }
  }
}

pub proof fn one_more_is_settled(
  places: [Int],
  sellers: [Int],
  distance: Int,
  rank: Int,
  position: Int,
) {
  require is_settled(places, sellers, distance, position),
    may_settle(places, sellers, distance, rank, position)
  require position >= 0

  spec after = places.with_item_at(rank, position)
  claim is_settled(after, sellers, distance, position + 1)
}

// `places` has the board's positions for the items before `seen` that are above `end`, and for
// those that were settled before the lanes started.
pub spec fn takes_from(places: [Int], board: Board, seen: Int, end: Int) -> Bool {
  places.size == board.positions.size and every rank in 0..places.size {
    position = board.positions[rank]
    places[rank]
      == if position < board.top or (rank < seen and position < end) { position } else { -1 }
  }
}

pub spec fn taken_from(board: Board, seen: Int) -> [Int] {
  opaque

  claim takes_from(result, board, seen, boards.far) or not board.is_complete()

  range_list(0, board.positions.size).map(rank => {
    position = board.positions.get(rank) else -1
    if position < board.top or rank < seen { position } else { -1 }
  })
}

pub proof fn board_is_settled_above(board: Board, places: [Int], end: Int) {
  require board.is_complete(), takes_from(places, board, places.size, end), board.top <= end
  require every lane in 0..board.distance { board.fronts[lane] >= end }

  claim is_settled(places, board.sellers, board.distance, end)
}

pub proof fn board_that_fits(board: Board) {
  require board.is_complete(), every position in board.positions { position < board.sellers.size }

  claim is_reordering(board.positions)
    and keeps_apart(board.positions, board.sellers, board.distance)
}

// The first round that's missed on a board, which has `rounds` rounds left. Its last `reserved`
// slots are kept for their owners.
pub spec data Round { board: Board, rounds: Int, reserved: Int, rounds_at_top: Int }

pub spec fn Round.end(self) -> Int { @board.sellers.size - (@rounds - 1) * @board.distance }
pub spec fn Round.start(self) -> Int { max(@end() - @board.distance, 0) }
pub spec fn Round.open_end(self) -> Int { @end() - @reserved }

pub spec fn Round.is_missed(self) -> Bool {
  opaque

  is_on_course(@board, @rounds_at_top, @reserved)
    and is_late_by(@board, @rounds)
    and any rank in 0..@board.sellers.size {
      is_late(@board, rank) and left_from(@board.sellers, rank) == @rounds
    }
}

// The item has to be in this round, but it isn't, or it's in an open slot from `due_start` on.
pub spec fn Round.is_due(self, rank: Int, due_start: Int) -> Bool {
  0 <= rank < @board.positions.size
    and left_from(@board.sellers, rank) == @rounds
    and (@board.positions[rank] >= @end() or due_start <= @board.positions[rank] < @open_end())
}

pub proof fn round_is_inside(round: Round) {
  require round.is_missed()

  spec board = round.board
  claim is_orderly(board) and round.rounds >= 1 and 0 <= round.reserved < board.distance
  claim round.rounds <= board.sellers.size and round.end() <= board.sellers.size
  claim if board.top == 0 {
    round.reserved == 0
  } else {
    board.top + board.distance <= round.end() and round.rounds <= round.rounds_at_top
  }

  claim every lane in 0..board.distance { board.fronts[lane] >= round.end() }
  claim every rank in 0..board.sellers.size {
    left_from(board.sellers, rank) <= round.rounds
      or board.positions[rank] < round.end() - board.distance
  }

  lateness.on_course_is_orderly(board, round.rounds_at_top, round.reserved)
  spec ranks = range_list(0, board.sellers.size)
  if ranks.first_where(
    rank => is_late(board, rank) and left_from(board.sellers, rank) == round.rounds
  ) is some(late) {
    lateness.missed_round_is_full(board, round.rounds, late)
    lateness.two_lanes_are_open(board, round.rounds_at_top, round.reserved, late)
  }
}

pub proof fn slot_is_open(round: Round, position: Int) {
  require round.is_missed(), round.start() <= position < round.end()

  spec board = round.board
  claim board.has_shape()
    and board.is_open[lane_of(position, board.distance)] == (position < round.open_end())

  round_is_inside(round)
  if board.top > 0 {
    spec between = round.rounds_at_top - round.rounds
    spec slot = position - between * board.distance
    boards.lane_after_rounds(slot, between, board.distance)
  }
}

// A reserved slot's item is due as well, and stays where it is.
pub proof fn reserved_pick_is_due(round: Round, rank: Int) {
  spec board = round.board

  require round.is_missed(), 0 <= rank < board.positions.size
  require round.open_end() <= board.positions[rank] < round.end()

  claim left_from(board.sellers, rank) == round.rounds

  round_is_inside(round)
  slot_is_open(round, board.positions[rank])
  lateness.held_ends_with_lane(board, rank)
}

// A due item's seller has all its earlier items above the round, and none in a reserved lane.
pub proof fn due_seller_is_above(round: Round, rank: Int, above: Int) {
  spec board = round.board

  require round.is_missed(),
    round.is_due(rank, round.start()),
    0 <= above < rank < board.sellers.size
  require board.sellers[above] == board.sellers[rank]

  claim 0 <= board.positions[above] < round.start()
    and board.positions[above] + board.distance < round.open_end()

  round_is_inside(round)
  fewer_are_left(board.sellers, above, rank)
  spec below = board.positions[above] + board.distance
  if below >= round.open_end() {
    slot_is_open(round, below)
    pair_is_sound(board, above, rank)
    lateness.held_ends_with_lane(board, rank)
  }
}

// These are all the due items, once the slots from `due_start` on have been taken back.
pub spec fn Round.has_due(self, ranks: [Int], due_start: Int) -> Bool {
  (every later in 0..ranks.size {
    @is_due(ranks[later], due_start) and every at in 0..later { ranks[at] != ranks[later] }
  })
    and every rank in 0..@board.sellers.size {
      if @is_due(rank, due_start) { ranks.has(rank) }
    }
}

// Only the top round can have more due sellers than slots.
pub proof fn due_items_fit(round: Round, ranks: [Int]) {
  spec board = round.board

  require round.is_missed(), round.has_due(ranks, round.start()), round.end() >= board.distance

  claim ranks.size + round.reserved <= board.distance

  round_is_inside(round)
  spec picks =
    range_list(round.open_end(), round.end()).map(position => item_at(board.positions, position))
  prove every at in 0..picks.size {
    picks[at] >= 0
      and board.positions[picks[at]] == round.open_end() + at
      and left_from(board.sellers, picks[at]) == round.rounds
  } by {
    no_gap_at(board, round.open_end() + at)
    reserved_pick_is_due(round, picks[at])
  }

  lateness.due_sellers_fit(board, ranks + picks, round.start(), round.rounds)
}

// The round is settled above `position`, with the due items from `due_start` on and the picks
// elsewhere.
pub spec fn Round.is_mended(self, places: [Int], due_start: Int, position: Int) -> Bool {
  places.size == @board.positions.size and every rank in 0..places.size {
    pick = @board.positions[rank]
    if pick < min(due_start, position) or @open_end() <= pick < position {
      places[rank] == pick
    } else {
      places[rank] == -1
        or (@is_due(rank, due_start) and due_start <= places[rank] < min(position, @open_end()))
    }
  }
}

pub proof fn pick_may_settle(round: Round, places: [Int], due_start: Int, position: Int) {
  spec board = round.board

  require round.is_missed(),
    round.is_mended(places, due_start, position),
    round.start() <= due_start <= round.open_end()
  require round.start() <= position < due_start or round.open_end() <= position < round.end()

  spec rank = item_at(board.positions, position)
  claim may_settle(places, board.sellers, board.distance, rank, position)
  claim round.is_mended(places.with_item_at(rank, position), due_start, position + 1)

  round_is_inside(round)
}

pub proof fn mended_round_leaves_room(round: Round, places: [Int], due_start: Int) {
  spec board = round.board

  require round.is_missed(),
    round.is_mended(places, due_start, round.end()),
    round.start() <= due_start <= round.open_end()
  require round.end() > 0,
    every rank in 0..places.size { places[rank] >= 0 or not round.is_due(rank, due_start) }

  claim leaves_room(
    places,
    board.sellers,
    board.distance,
    round.end(),
    round.rounds - 1,
    round.end() - due_start,
  )

  prove every rank in 0..places.size {
    left = left_from(board.sellers, rank)
    (places[rank] < due_start or left == round.rounds)
      and (places[rank] < 0
        or places[rank] + left * board.distance < board.sellers.size + board.distance)
  } by {
    if round.open_end() <= board.positions[rank] < round.end() { reserved_pick_is_due(round, rank) }
  }
}

// The board for lanes that start below the settled items.
pub spec fn board_below(
  places: [Int],
  sellers: [Int],
  distance: Int,
  top: Int,
  seen: Int,
  open_count: Int,
) -> Board {
  lanes = range_list(0, distance)
  Board {
    sellers,
    distance,
    top,
    is_open: lanes.map(lane => slot_in(lane, top, distance) < top + open_count),
    positions: places,
    seen,
    fronts: lanes.map(lane => slot_in(lane, top, distance)),
    owners: lanes.map(
      lane => sellers.get(item_at(places, slot_in(lane, top, distance) - distance)) else -1
    ),
    floor: top,
  }
}

pub proof fn board_below_is_sound(
  places: [Int],
  sellers: [Int],
  distance: Int,
  top: Int,
  seen: Int,
  open_count: Int,
) {
  require is_settled(places, sellers, distance, top),
    2 <= distance <= 16,
    0 < top <= sellers.size < 1 << 31
  require 0 <= seen <= places.size, every rank in 0..seen { places[rank] >= 0 }
  require top + open_count >= distance

  spec board = board_below(places, sellers, distance, top, seen, open_count)
  claim board.is_sound() and board.spares_spaced() and board.starts_with(open_count)

  prove board.are_lanes_sound()
  prove every rank in 0..sellers.size {
    if board.is_held(rank) { sellers[rank] == board.owners[board.lane(rank)] }
  }
}
