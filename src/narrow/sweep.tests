import random

test "each item ends up at its position, whether the moves are near or far" {
  (size, reach, block_size) = (each(0, 1, 7, 9000), each(1, 2, 40, 3000, 9000), each(1, 500))
  var positions = List.filled_by(size, rank => u32(rank)), rng = random.new(size + reach)
  for rank in 0..size {
    positions.swap(rank, rank + rng.below(min(reach, size - rank)))
  }

  var items = List.filled_by(size, rank => rank), sweep = Sweep.new(size, proof_only(positions))
  for block in positions.chunks(block_size) { sweep.send(edit items, block) }
  for rank, position in positions { expect items[position] == rank }
  expect sweep.tally == Tally.of(positions)
}

test "a block's moves may add up to more than 32 bits" {
  positions = List.filled_by(1024, rank => u32(2_000_000_000 + rank))
  expect measure(positions, 0)
    == Tally { items_moved: 1024, total_down: 1024 * 2_000_000_000, furthest_down: 2_000_000_000 }
}
