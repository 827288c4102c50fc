// Why the lanes and the promotions pass over an item only when they must. It's all proof, and none
// of it runs.

import ./board as boards { Board, item_at, lane_of, no_gap_at, pair_is_sound, slot_in }
import ./lateness { is_on_course, leaves_room }
import ./settling { Round, taken_from }
import ../../proofs/passing { deadline, is_blocked, is_fair, is_pressed, passes_fairly }
import ../../proofs/rules { left_from }

// That was so of all that was settled before the lanes started.
pub spec fn starts_fairly(board: Board) -> Bool {
  is_fair(taken_from(board, 0), board.sellers, board.distance, board.top)
}

pub proof fn first_pass_starts_fairly(board: Board) {
  require board.is_complete(), board.top == 0

  claim starts_fairly(board)
}

// The item stays where the board has it, if the open lanes are only kept above `due_start`.
spec fn is_kept(board: Board, due_start: Int, end: Int, rank: Int) -> Bool {
  require board.has_shape(), 0 <= rank < board.sellers.size

  board.positions[rank] < if board.is_open[board.lane(rank)] { due_start } else { end }
}

// `places` is settled down to the last `rounds` rounds, and differs from the board only in the open
// lanes from `due_start` on.
spec fn is_kept_above(board: Board, places: [Int], due_start: Int, rounds: Int) -> Bool {
  (size, distance) = (board.sellers.size, board.distance)
  end = size - rounds * distance
  board.has_shape()
    and places.size == size
    and board.top <= due_start <= end
    and rounds >= 0
    and every rank in 0..size {
      place = places[rank]
      (if is_kept(board, due_start, end, rank) {
        place == board.positions[rank]
      } else {
        place < 0 or (due_start <= place < end and board.is_open[lane_of(place, distance)])
      })
        and if place < 0 {
          left_from(board.sellers, rank) <= rounds
        } else {
          place < deadline(board.sellers, distance, rank)
        }
    }
}

// A chained item waits for the one above it, wherever that has gone.
proof fn chained_is_blocked(
  board: Board,
  places: [Int],
  due_start: Int,
  rounds: Int,
  rank: Int,
  position: Int,
) {
  require board.is_complete(),
    is_kept_above(board, places, due_start, rounds),
    board.is_chained(rank)
  require position < board.positions[rank],
    position < due_start
      or is_kept(board, due_start, board.sellers.size - rounds * board.distance, rank)

  claim is_blocked(places, board.sellers, board.distance, rank, position)

  spec above = board.positions[rank] - board.distance
  boards.lanes_repeat(above, board.positions[rank], board.distance)
  no_gap_at(board, above)
  spec found = item_at(board.positions, above)
  if found > rank { pair_is_sound(board, rank, found) }
  prove found < rank and (places[found] < 0 or places[found] > position - board.distance)
}

// From a closed lane to the end of its round, every lane is closed, and has an item that can't
// wait.
proof fn closed_lanes_press(
  board: Board,
  rounds_at_top: Int,
  reserved: Int,
  rank: Int,
  position: Int,
) {
  spec distance = board.distance

  require is_on_course(board, rounds_at_top, reserved), 0 <= rank < board.sellers.size
  require not board.is_open[board.lane(rank)], board.top <= board.positions[rank] <= position
  require position < deadline(board.sellers, distance, rank)

  spec found = item_at(board.positions, position)
  claim not board.is_open[lane_of(position, distance)] and found >= 0 and board.is_chained(found)
  claim deadline(board.sellers, distance, found) - distance <= position

  lateness.on_course_is_orderly(board, rounds_at_top, reserved)
  lateness.held_ends_with_lane(board, rank)
  spec back = rounds_at_top - left_from(board.sellers, rank)
  spec (first, slot) = (board.positions[rank] - back * distance, position - back * distance)
  boards.lane_after_rounds(first, back, distance)
  boards.lane_after_rounds(slot, back, distance)
  prove slot_in(lane_of(position, distance), board.top, distance) == slot
  lateness.held_ends_with_lane(board, found)
}

proof fn kept_item_passes_fairly(
  board: Board,
  rounds_at_top: Int,
  reserved: Int,
  places: [Int],
  due_start: Int,
  rounds: Int,
  better: Int,
  rank: Int,
) {
  spec sellers = board.sellers
  spec distance = board.distance
  spec end = sellers.size - rounds * distance

  require is_on_course(board, rounds_at_top, reserved),
    starts_fairly(board),
    is_kept_above(board, places, due_start, rounds)
  require 0 <= better < rank < sellers.size, is_kept(board, due_start, end, rank)

  claim passes_fairly(places, sellers, distance, end, better, rank)

  spec position = board.positions[rank]
  pair_is_sound(board, better, rank)
  if position < board.top {
    passing.stays_fair(
      taken_from(board, 0),
      places,
      sellers,
      distance,
      board.top,
      board.top,
      end,
      better,
      rank,
    )
  } else if 0 <= places[better] < position {
    return
  } else if board.is_open[board.lane(rank)] {
    chained_is_blocked(board, places, due_start, rounds, better, position)
  } else {
    boards.positions_differ(board, rank)
    spec left = left_from(sellers, rank)
    prove every other in 0..sellers.size {
      if position <= places[other] < deadline(sellers, distance, rank) {
        deadline(sellers, distance, other) - distance <= places[other]
          and is_kept(board, due_start, end, other)
          and board.is_chained(other)
      }
    } by {
      closed_lanes_press(board, rounds_at_top, reserved, rank, places[other])
    }

    if left_from(sellers, better) >= left {
      prove (left_from(sellers, better) - left) * distance >= 0
      chained_is_blocked(board, places, due_start, rounds, better, position)
    }
  }
}

pub proof fn board_that_fits_is_fair(board: Board, rounds_at_top: Int, reserved: Int) {
  spec size = board.sellers.size

  require is_on_course(board, rounds_at_top, reserved),
    starts_fairly(board),
    every position in board.positions { position < size }

  claim is_fair(board.positions, board.sellers, board.distance, size)

  settling.board_that_fits(board)
  prove every rank in 0..size {
    board.positions[rank] < deadline(board.sellers, board.distance, rank)
  } by {
    passing.is_before_deadline(board.positions, board.sellers, board.distance, rank)
  }

  prove every rank in 0..size {
    every better in 0..rank {
      passes_fairly(board.positions, board.sellers, board.distance, size, better, rank)
    }
  } by {
    kept_item_passes_fairly(board, rounds_at_top, reserved, board.positions, size, 0, better, rank)
  }
}

// A due item is only passed over by a worse one while its seller is resting.
pub spec fn are_due_in_order(round: Round, places: [Int], due_start: Int) -> Bool {
  opaque

  every rank in 0..places.size {
    every better in 0..rank {
      if round.is_due(better, due_start) and round.is_due(rank, due_start) and places[rank] >= 0 {
        0 <= places[better] < places[rank] or is_resting(round, better, places[rank])
      }
    }
  }
}

// Its seller had an item in the round before, less than a round above this position.
pub spec fn is_resting(round: Round, rank: Int, position: Int) -> Bool {
  board = round.board
  0 <= rank < board.sellers.size == board.positions.size and any above in 0..rank {
    board.sellers[above] == board.sellers[rank]
      and position - board.distance < board.positions[above] < round.start()
  }
}

pub proof fn mended_round_is_fair(round: Round, places: [Int], due_start: Int) {
  spec board = round.board
  spec sellers = board.sellers
  spec distance = board.distance
  spec end = round.end()

  require round.is_missed(),
    starts_fairly(board),
    round.is_mended(places, due_start, end),
    are_due_in_order(round, places, due_start)
  require round.start() <= due_start <= round.open_end(), end > 0
  require leaves_room(places, sellers, distance, end, round.rounds - 1, end - due_start)

  claim is_fair(places, sellers, distance, end)

  settling.round_is_inside(round)
  prove every position in round.start()..end {
    board.is_open[lane_of(position, distance)] == (position < round.open_end())
  } by {
    settling.slot_is_open(round, position)
  }

  prove is_kept_above(board, places, due_start, round.rounds - 1)
  prove every rank in 0..places.size {
    every better in 0..rank { passes_fairly(places, sellers, distance, end, better, rank) }
  } by {
    if is_kept(board, due_start, end, rank) {
      kept_item_passes_fairly(
        board,
        round.rounds_at_top,
        round.reserved,
        places,
        due_start,
        round.rounds - 1,
        better,
        rank,
      )
    } else {
      prove round.is_due(rank, due_start) and is_pressed(places, sellers, distance, rank)
      if round.is_due(better, due_start) {
        unfold are_due_in_order(round, places, due_start)
      } else {
        chained_is_blocked(board, places, due_start, round.rounds - 1, better, places[rank])
      }
    }
  }
}
