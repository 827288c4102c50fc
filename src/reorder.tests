import random

test "each item ends up at its position" (seed: u32) {
  size = each(0, 1, 2, 7, 1000)
  var positions = List.filled_by(size, rank => u32(rank))
  var rng = random.new(seed)
  rng.shuffle(edit positions)

  var items = List.filled_by(size, rank => "item {rank}")
  apply(edit items, positions)
  for rank, position in positions { expect items[position] == "item {rank}" }
}
