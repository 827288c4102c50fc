import random
import ../models/model
import ../wide/wide

// The wide path chooses its orders another way, so each path checks the other.
fn expect_wide_answer(sellers: [Int], distance: SmallDistance) {
  ranks = List.filled_by(sellers.size, rank => rank)
  var wide_order = copy ranks
  expected = wide.spread(edit wide_order, distance, :widest, rank => sellers[rank])

  // These budgets allow the promotions no pass, at least one, and all that they could need.
  for passes in [0, 1, max_lanes] {
    var order = copy ranks, asked = List<Int>()
    outcome = spread(edit order, distance, :widest, passes * sellers.size, rank => {
      asked.push(rank)
      sellers[rank]
    })

    expect order == wide_order and asked == ranks
    expect outcome.achieved == expected.achieved and outcome.tally == expected.tally
    if expected.achieved < distance {
      expect outcome.crowded_position == expected.crowded_position
      expect outcome.crowded_count == expected.crowded_count
    }
  }
}

test "every small feed gets the wide path's answer" {
  distance = each(2, 3, 4, 9)
  for feed in model.all_feeds(each(1..=8)) { expect_wide_answer(feed.map(Int), distance) }
}

// A few sellers each have about as many items as one lane can hold, so some are promoted, and some
// feeds fall short. Each part of the feed has its own mix.
fn crowded_feed(edit rng: random.Rng, size: Size, distance: SmallDistance) -> List<Int> {
  var sellers = List<Int>()
  while sellers.size < size {
    (crowded, others) = (rng.below(distance + 1), 1 + rng.below(size))
    (longest_run, end) = (1 + rng.below(12), sellers.size + 1 + rng.below(size))
    while sellers.size < end {
      lane = rng.below(distance + 1)
      seller = if lane < crowded { lane } else { rng.below(others) }
      sellers.grow_by(1 + rng.below(longest_run), seller)
    }
  }

  sellers.truncate(size)
  sellers
}

test "crowded feeds get the wide path's answer" (seed: u32, distance: SmallDistance) {
  var rng = random.new(seed)
  expect_wide_answer(crowded_feed(edit rng, 1 + rng.below(30 * distance), distance), distance)
}

test "feeds whose sellers tie for the most items get the wide path's answer" (
  seed: u32,
  distance: SmallDistance,
) {
  var rng = random.new(seed), sellers = List<Int>()
  rounds = 1 + rng.below(10)
  for seller in 0..=rng.below(distance) { sellers.grow_by(rounds, seller) }
  size = (rounds - 1) * distance + 1 + rng.below(distance)
  while sellers.size < size {
    sellers.grow_by(min(1 + rng.below(rounds), size - sellers.size), -sellers.size)
  }

  for _ in 0..rng.below(2 * size) { sellers.swap(rng.below(size), rng.below(size)) }
  if rng.chance(0.5) { sellers.reverse() }
  expect_wide_answer(sellers, distance)
}

test "feeds of many batches and blocks get the wide path's answer" {
  distance = each(2, 8, 16)
  var rng = random.new(each(0..4))
  expect_wide_answer(crowded_feed(edit rng, 10_000, distance), distance)
}

// Its positions are i32s, and the last run may write a row of 8 that are 16 apart.
test "a feed whose positions could overflow is left to the other path" {
  expect can_spread(2_000_000_000, each(2, 16))
  expect not can_spread(each((1 << 31) - 8 * 16, 1 << 31, (1 << 32) - 1), each(2, 16))
}
