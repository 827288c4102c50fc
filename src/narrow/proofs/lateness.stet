// Which items the lanes leave too late, and what follows from that. It's all proof, and none of it
// runs.

import ./board as boards { Board, item_at, no_gap_at, pair_is_sound, slot_in }
import ../../proofs/counting { fewer_are_left, next_after }
import ../../proofs/rules { count_from, left_from }

// Where the seller's lane would end if its items followed this one as closely as they may.
pub spec fn ending(board: Board, rank: Int) -> Int {
  (board.positions.get(rank) else 0) + left_from(board.sellers, rank) * board.distance
}

// The seller's items from this one on can't all fit in the feed.
pub spec fn is_late(board: Board, rank: Int) -> Bool {
  0 <= rank < board.sellers.size and ending(board, rank) >= board.sellers.size + board.distance
}

pub spec fn is_late_lane(board: Board, lane: Int) -> Bool {
  0 <= lane < board.fronts.size and board.fronts[lane] >= board.sellers.size + board.distance
}

// What's settled leaves every seller room to finish in the last `rounds` rounds, and the sellers in
// the last `reserved` slots need them all. Before anything is settled, nothing is known.
pub spec fn leaves_room(
  positions: [Int],
  sellers: [Int],
  distance: Int,
  top: Int,
  rounds: Int,
  reserved: Int,
) -> Bool {
  positions.size == sellers.size
    and 0 <= reserved <= min(distance, top)
    and (top == 0
      or (sellers.size - top == rounds * distance and every rank in 0..sellers.size {
        end = positions[rank] + left_from(sellers, rank) * distance
        if 0 <= positions[rank] < top {
          end < sellers.size + distance
            and (positions[rank] < top - reserved or end >= sellers.size)
        } else {
          left_from(sellers, rank) <= rounds
        }
      }))
}

// The lanes ran from a feed that was settled like that, and kept those slots for their owners.
pub spec fn is_on_course(board: Board, rounds: Int, reserved: Int) -> Bool {
  board.is_complete()
    and leaves_room(board.positions, board.sellers, board.distance, board.top, rounds, reserved)
    and every lane in 0..board.distance {
      board.is_open[lane]
        == (slot_in(lane, board.top, board.distance)
          < board.top + max(board.distance - reserved, 1))
    }
}

// No settled item is late, and each closed lane ends just at the bottom.
pub spec fn is_orderly(board: Board) -> Bool {
  board.is_complete()
    and (every rank in 0..board.sellers.size {
      board.positions[rank] >= board.top or not is_late(board, rank)
    })
    and (any lane in 0..board.distance { board.is_open[lane] })
    and every lane in 0..board.distance {
      board.is_open[lane] or 0 <= board.fronts[lane] - board.sellers.size < board.distance
    }
}

// So if an item is late, its seller's later ones are too.
pub proof fn endings_grow(board: Board, rank: Int, later: Int) {
  require board.is_complete(),
    0 <= rank <= later < board.sellers.size,
    board.sellers[rank] == board.sellers[later]
  decreases later - rank

  claim ending(board, rank) <= ending(board, later)

  if rank < later {
    spec next = next_after(board.sellers, rank)
    pair_is_sound(board, rank, next)
    endings_grow(board, next, later)
  }
}

// An owner's items fill its lane to the end.
pub proof fn held_ends_with_lane(board: Board, rank: Int) {
  require board.is_complete(), board.is_held(rank)
  decreases board.sellers.size - rank

  claim ending(board, rank) == board.fronts[board.lane(rank)]

  spec (next, below) = (next_after(board.sellers, rank), board.positions[rank] + board.distance)
  if next < board.sellers.size { pair_is_sound(board, rank, next) }
  if below < board.fronts[board.lane(rank)] {
    no_gap_at(board, below)

    // The item there can only be the seller's next one.
    spec found = item_at(board.positions, below)
    if found < rank { pair_is_sound(board, found, rank) }
    if next < found { pair_is_sound(board, next, found) }
    held_ends_with_lane(board, next)
  }
}

pub proof fn on_course_is_orderly(board: Board, rounds: Int, reserved: Int) {
  require is_on_course(board, rounds, reserved)

  claim is_orderly(board)

  prove every lane in 0..board.distance {
    board.is_open[lane] or 0 <= board.fronts[lane] - board.sellers.size < board.distance
  } by {
    spec slot = slot_in(lane, board.top, board.distance)
    held_ends_with_lane(board, item_at(board.positions, slot - board.distance))
  }
}

// If every lane reaches the bottom, there are no items left over to go past it.
proof fn full_feed_fits(board: Board) {
  spec size = board.sellers.size

  require board.is_complete(), every lane in 0..board.distance { board.fronts[lane] >= size }

  claim every rank in 0..size { board.positions[rank] < size }
  claim every lane in 0..board.distance { not is_late_lane(board, lane) }

  pigeonhole_in_range(range_list(0, size), position => item_at(board.positions, position), 0, size)
  prove every lane in 0..board.distance { not is_late_lane(board, lane) } by {
    boards.last_is_held(board, lane)
  }
}

// The lane of the seller's last item.
pub spec fn last_lane(board: Board, rank: Int) -> Int {
  opaque

  require 0 <= rank < board.sellers.size == board.positions.size
  decreases board.sellers.size - rank

  next = next_after(board.sellers, rank)
  if next == board.sellers.size { board.lane(rank) } else { last_lane(board, next) }
}

// A lane only changes owner while some lane has room, so a late seller is never replaced.
pub proof fn late_seller_owns_late_lane(board: Board, rank: Int) {
  require is_orderly(board), is_late(board, rank)
  decreases board.sellers.size - rank

  spec lane = last_lane(board, rank)
  claim is_late_lane(board, lane) and board.owners[lane] == board.sellers[rank]

  spec next = next_after(board.sellers, rank)
  if next < board.sellers.size {
    endings_grow(board, rank, next)
    late_seller_owns_late_lane(board, next)
  } else if not board.is_held(rank) {
    full_feed_fits(board)
  }
}

// No late item's seller has more than this many items left.
pub spec fn is_late_by(board: Board, rounds: Int) -> Bool {
  every rank in 0..board.sellers.size {
    if is_late(board, rank) { left_from(board.sellers, rank) <= rounds }
  }
}

// Every lane is full to the end of the first round that's missed.
pub proof fn missed_round_is_full(board: Board, rounds: Int, late: Int) {
  require is_orderly(board), is_late_by(board, rounds), is_late(board, late), rounds >= 1

  spec round_end = board.sellers.size - (rounds - 1) * board.distance
  claim every lane in 0..board.distance { board.fronts[lane] >= round_end }

  late_seller_owns_late_lane(board, late)
  spec lane = last_lane(board, late)
  spec slot = slot_in(lane, max(board.floor - board.distance, 0), board.distance)
  prove board.is_open[lane] and slot < board.floor
  no_gap_at(board, slot)
  spec held = item_at(board.positions, slot)
  held_ends_with_lane(board, held)
}

// A lane can only run past the bottom if another open one ends short of it.
pub proof fn two_lanes_are_open(board: Board, rounds: Int, reserved: Int, late: Int) {
  require is_on_course(board, rounds, reserved), is_late(board, late)

  claim reserved < board.distance

  on_course_is_orderly(board, rounds, reserved)
  late_seller_owns_late_lane(board, late)
  if reserved == board.distance { full_feed_fits(board) }
}

// These items are from `start` on, and from different sellers that each have `rounds` items left.
pub spec fn are_due(board: Board, ranks: [Int], start: Int, rounds: Int) -> Bool {
  every later in 0..ranks.size {
    0 <= ranks[later] < board.positions.size
      and board.positions[ranks[later]] >= start
      and left_from(board.sellers, ranks[later]) == rounds
      and every at in 0..later { ranks[at] != ranks[later] }
  }
}

// If the feed is full above `start`, the due sellers' items have to fit below it.
pub proof fn due_sellers_fit(board: Board, ranks: [Int], start: Int, rounds: Int) {
  require board.is_complete(), are_due(board, ranks, start, rounds), start >= 0
  require every lane in 0..board.distance { board.fronts[lane] >= start }

  claim ranks.size * rounds <= board.sellers.size - start

  due_items_are_below(board, ranks, start, rounds, 0)
  few_are_below(board, start)
}

// How many of the items from `rank` on are the seller's item `due`, or come after it.
spec fn left_of(sellers: [Int], due: Int, rank: Int) -> Int {
  if 0 <= due < sellers.size { count_from(sellers, sellers[due], max(due, rank)) } else { 0 }
}

spec fn count_below(positions: [Int], start: Int, rank: Int) -> Int {
  require rank >= 0
  decreases positions.size - rank

  claim result <= max(positions.size - rank, 0)

  if rank >= positions.size { return 0 }
  Int(positions[rank] >= start) + count_below(positions, start, rank + 1)
}

proof fn due_items_are_below(board: Board, ranks: [Int], start: Int, rounds: Int, rank: Int) {
  spec sellers = board.sellers

  require board.is_complete(), are_due(board, ranks, start, rounds), 0 <= rank <= sellers.size
  decreases sellers.size - rank

  claim ranks.sum(due => left_of(sellers, due, rank)) <= count_below(board.positions, start, rank)

  if rank == sellers.size { return }

  due_items_are_below(board, ranks, start, rounds, rank + 1)
  if ranks.find_where(due => due <= rank and sellers.get(due) == sellers.get(rank)) is some(at) {
    if ranks[at] < rank { pair_is_sound(board, ranks[at], rank) }
    prove every other in 0..ranks.size {
      other == at or sellers[ranks[other]] != sellers[rank]
    } by {
      fewer_are_left(sellers, min(ranks[at], ranks[other]), max(ranks[at], ranks[other]))
    }

    sum_differs_at(
      ranks,
      at,
      due => left_of(sellers, due, rank),
      due => left_of(sellers, due, rank + 1),
    )
  } else {
    sum_same(ranks, due => left_of(sellers, due, rank), due => left_of(sellers, due, rank + 1))
  }
}

proof fn few_are_below(board: Board, start: Int) {
  require board.is_complete(),
    start >= 0,
    every lane in 0..board.distance { board.fronts[lane] >= start }
  decreases start

  claim count_below(board.positions, start, 0) <= board.sellers.size - start

  if start > 0 {
    few_are_below(board, start - 1)
    no_gap_at(board, start - 1)
    one_fewer_below(board.positions, start, item_at(board.positions, start - 1), 0)
  }
}

proof fn one_fewer_below(positions: [Int], start: Int, found: Int, rank: Int) {
  require 0 <= found < positions.size, positions[found] == start - 1, rank >= 0
  decreases positions.size - rank

  claim count_below(positions, start, rank) + Int(rank <= found)
    <= count_below(positions, start - 1, rank)

  if rank < positions.size { one_fewer_below(positions, start, found, rank + 1) }
}

// What a search up from the bottom knows of a seller, once it has come to rank `seen`. Its first
// late item so far is `first`, and any earlier one is late if it's at `deadline` or below.
pub spec fn tracks(board: Board, seller: Int, seen: Int, deadline: Int, first: Int) -> Bool {
  opaque

  (sellers, size) = (board.sellers, board.sellers.size)
  0 <= seen <= size == board.positions.size
    and (deadline == size
      or (seen <= first
        and is_late(board, first)
        and sellers[first] == seller
        and deadline == size - left_from(sellers, first) * board.distance))
    and (every rank in seen..size {
      if sellers[rank] == seller and is_late(board, rank) {
        deadline <= size - left_from(sellers, rank) * board.distance
      }
    })
    and (deadline == size - count_from(sellers, seller, seen) * board.distance
      or every rank in 0..seen {
        if sellers[rank] == seller {
          board.positions[rank] < deadline and not is_late(board, rank)
        }
      })
}

pub proof fn track_early_items(
  board: Board,
  seller: Int,
  start: Int,
  end: Int,
  deadline: Int,
  first: Int,
) {
  require is_orderly(board),
    tracks(board, seller, end, deadline, first),
    0 <= start <= end <= board.sellers.size
  require every rank in start..end {
    board.sellers[rank] != seller or board.positions[rank] < max(deadline, board.top)
  }

  decreases end

  claim tracks(board, seller, start, deadline, first)

  if start < end {
    spec last = end - 1
    if board.sellers[last] == seller {
      prove every rank in 0..last {
        if board.sellers[rank] == seller {
          board.positions[rank] < deadline and not is_late(board, rank)
        }
      } by {
        endings_grow(board, rank, last)
      }
    }

    track_early_items(board, seller, start, last, deadline, first)
  }
}

pub proof fn track_late_items(
  board: Board,
  seller: Int,
  start: Int,
  end: Int,
  deadline: Int,
  first: Int,
) {
  require board.has_shape(),
    tracks(board, seller, end, deadline, first),
    0 <= start < end <= board.sellers.size
  require every rank in start..end {
    board.sellers[rank] == seller
      and board.positions[rank] >= deadline - (end - 1 - rank) * board.distance
  }

  decreases end

  claim tracks(board, seller, start, deadline - (end - start) * board.distance, start)

  if start < end - 1 {
    track_late_items(board, seller, start, end - 1, deadline - board.distance, end - 1)
  }
}
