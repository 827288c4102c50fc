// Why each position gets the item that it should, down to the goal and past it.

part of schedule

// Each placed item's position, and the feed's size for the others.
spec fn Schedule.positions_so_far(self) -> [Int] {
  opaque

  claim result.size == @entries.size and every rank in 0..result.size {
    result[rank] == if @is_placed(rank) { Int(@entries[rank]) } else { result.size }
  }

  range_list(0, @entries.size)
    .map(rank => if @is_placed(rank) { Int(@entries.get(rank) else 0) } else { @entries.size })
}

spec fn Schedule.has_been_best(self, wanted: Int) -> Bool {
  is_best_top<Int>(@positions_so_far(), @numbers, wanted, @goal)
}

// The best item has the first position, or is about to get it.
spec fn Schedule.favors_best(self) -> Bool {
  opaque

  if @filled > 0 { return opens_with_best(@positions_so_far()) }
  @numbers.size > 0
    and @numbers[0] < @sellers.size
    and supply.can_spare(@counts(), @sellers[@numbers[0]].left, @distance, @rounds_left)
}

// A seller that has items left offers one, unless its last is too close.
spec fn Schedule.offers_all_rested(self) -> Bool {
  every seller in @sellers {
    seller.left == 0
      or @offers.holds(seller.offered)
      or (@is_placed(seller.offered)
        and seller.offered < @entries.size
        and @entries[seller.offered] > @filled - @distance)
  }
}

spec fn Schedule.has_placed_best(self, before: Schedule, number: Int, slots_after: Int) -> Bool {
  require 0 <= number < before.sellers.size

  is_tight = before.due_count > slots_after
  every rank: u32 {
    rank >= before.sellers[number].offered
      or not (if is_tight { before.due_offers.holds(rank) } else { before.offers.holds(rank) })
  }
}

proof fn positions_are_kept(before: Schedule, after: Schedule) {
  require before.entries.size == after.entries.size,
    every rank in 0..after.entries.size {
      after.is_placed(rank) == before.is_placed(rank)
        and (not after.is_placed(rank) or after.entries[rank] == before.entries[rank])
    }

  claim after.positions_so_far() == before.positions_so_far()
}

proof fn one_position_is_added(before: Schedule, after: Schedule, number: Int) {
  require before.is_sound(),
    after.has_only_placed(before, number),
    before.filled < before.numbers.size

  claim choosing.is_next(
    after.positions_so_far(),
    before.positions_so_far(),
    before.sellers[number].offered,
    before.filled,
  )
}

// An item that isn't offered is either placed, or has to wait for its seller.
proof fn waiting_item_is_ruled_out(schedule: Schedule, wanted: Int, rank: Int) {
  require schedule.is_sound(), schedule.offers_all_rested(), wanted >= schedule.distance >= 1
  require 0 <= rank < schedule.numbers.size, not schedule.offers.holds(rank)

  spec (so_far, sellers) = (schedule.positions_so_far(), schedule.numbers)
  claim is_ruled_out<Int>(so_far, sellers, wanted, schedule.goal, rank, schedule.filled)
}

// Once the later rounds have nothing to spare, they need every item of a seller that isn't due.
proof fn needed_item_is_ruled_out(schedule: Schedule, rank: Int) {
  spec (sellers, distance, goal) = (schedule.numbers, schedule.distance, schedule.goal)
  spec later_rounds = schedule.rounds_left - 1
  spec start = goal - later_rounds * distance

  require schedule.is_sound(), distance >= 1, schedule.filled < start, goal <= sellers.size
  require 0 <= rank < sellers.size, schedule.offers.holds(rank)
  require schedule.sellers[sellers[rank]].left <= later_rounds
  require supply.of(schedule.counts(), later_rounds) <= later_rounds * distance

  claim is_ruled_out<Int>(
    schedule.positions_so_far(),
    sellers,
    distance,
    goal,
    rank,
    schedule.filled,
  )

  spec shares = schedule.counts().map(count => min(count, later_rounds))
  spec limits = shares.with_item_at(sellers[rank], shares[sellers[rank]] - 1)
  prove every other: List<u32> {
    if is_reordering(other)
        and agree_above(other, schedule.positions_so_far(), schedule.filled)
        and other[rank] == schedule.filled {
      not spaces_top(other, sellers, distance, goal)
    }
  } by {
    spec below = Stretch { sellers, positions: other, start, end: goal }
    prove every number in 0..limits.size { below.count(number, 0) <= limits[number] } by {
      stretch.has_one_for_each_round(below, distance, later_rounds, number)
      only_items_left_are_below(schedule, below, rank, number)
    }

    stretch.is_within_limits(below, limits)
  }
}

// `below` is part of an order that starts as the schedule has, and goes on with this rank.
proof fn only_items_left_are_below(schedule: Schedule, below: Stretch, rank: Int, number: Int) {
  require schedule.is_sound(),
    0 <= number < schedule.sellers.size,
    below.sellers == schedule.numbers
  require 0 <= rank < below.sellers.size, schedule.offers.holds(rank)
  require agree_above(below.positions, schedule.positions_so_far(), schedule.filled)
  require below.positions[rank] == schedule.filled < below.start

  spec seller = schedule.sellers[number]
  claim below.count(number, 0) <= seller.left - Int(below.sellers[rank] == number)

  if schedule.offers.holds(seller.offered) and seller.offered != rank {
    counts_skip(below.sellers, number, seller.offered + 1, min(seller.next, below.sellers.size))
    stretch.skips_earlier_items(below, number, seller.offered)
  } else {
    stretch.skips_earlier_items(below, number, seller.next)
  }
}

proof fn slot_gets_best(before: Schedule, after: Schedule, slot: Int, number: Int) {
  spec (sellers, distance, goal) = (before.numbers, before.distance, before.goal)

  require before.is_sound(), before.is_in_round(), before.offers_all_rested()
  require 0 <= slot < distance, before.has_been_best(distance), goal <= sellers.size
  require goal - before.filled == (before.rounds_left - 1) * distance + slot + 1
  require after.has_only_placed(before, number), after.has_placed_best(before, number, slot)

  claim after.has_been_best(distance)
  claim if before.favors_best() { after.favors_best() }

  spec (best, so_far) = (before.sellers[number].offered, before.positions_so_far())
  one_position_is_added(before, after, number)
  if before.filled == 0 { prove before.offers.holds(0) }
  prove every better in 0..best {
    is_ruled_out<Int>(so_far, sellers, distance, goal, better, before.filled)
  } by {
    if before.offers.holds(better) {
      needed_item_is_ruled_out(before, better)
    } else {
      waiting_item_is_ruled_out(before, distance, better)
    }
  }

  choosing.stays_best(
    so_far,
    after.positions_so_far(),
    sellers,
    distance,
    goal,
    best,
    before.filled,
  )
}

// Every seller that has items left either offers one, or took one of the latest positions, whose
// sellers are in `resting` from the top down.
spec fn Schedule.rests_in_order(self, resting: [u32]) -> Bool {
  (every at in 0..resting.size {
    number = resting[at]
    number == nobody
      or (number < @sellers.size
        and @is_placed(@sellers[number].offered)
        and @sellers[number].offered < @entries.size
        and @entries[@sellers[number].offered] == @filled - resting.size + at)
  }) and @offers_or_rests(resting)
}

// Past the goal, the distance is the wanted one until the spaced top ends. After that, each
// seller's item is placed as soon as it's offered.
spec fn Schedule.is_past_goal(self, wanted: Int, spaced_top: Int) -> Bool {
  size = @numbers.size
  @goal <= @filled <= size
    and 1 <= @distance <= wanted
    and @has_been_best(wanted)
    and spaces_top(@positions_so_far(), @numbers, wanted, spaced_top)
    and if @distance == wanted {
      spaced_top == size
    } else {
      @goal <= spaced_top <= min(@filled, size - 1)
        and is_dead_end(@positions_so_far(), @numbers, wanted, spaced_top)
        and takes_turns<Int>(@positions_so_far(), @numbers, spaced_top)
        and (@filled < size or not keeps_apart(@positions_so_far(), @numbers, @distance + 1))
    }
}

spec fn Schedule.offers_only_from(self, number: Int) -> Bool {
  every rank in 0..@numbers.size {
    if @offers.holds(rank) { @numbers[rank] == number }
  }
}

proof fn first_rest_ends(before: Schedule, after: Schedule, resting: [u32]) {
  require before.is_sound(), before.rests_in_order(resting), resting.size == before.distance >= 1
  require if resting[0] == nobody {
    identical(after, before)
  } else {
    after.has_only_offered(before, resting[0])
  }

  claim after.rests_in_order(resting[1..]), after.offers_all_rested()
  claim after.positions_so_far() == before.positions_so_far()
  claim if before.offers_only_from(nobody) { after.offers_only_from(resting[0]) }

  positions_are_kept(before, after)
  prove after.rests_in_order(resting[1..])
}

// With no offers, every seller that has items left is resting.
proof fn narrowing_is_right(
  before: Schedule,
  after: Schedule,
  resting: [u32],
  wanted: Int,
  spaced_top: Int,
) {
  require before.is_sound(),
    before.is_past_goal(wanted, spaced_top),
    before.filled < before.numbers.size
  require before.rests_in_order(resting), before.offers_only_from(nobody)
  require resting.size == after.distance == before.distance - 1
  require identical(after, Schedule { ..before, distance: after.distance })

  claim after.is_sound(), after.is_past_goal(wanted, min(spaced_top, before.filled))

  prove resting.size >= 1 and before.offers_all_rested()

  spec (so_far, sellers) = (before.positions_so_far(), before.numbers)
  prove every rank in 0..sellers.size {
    if so_far[rank] >= before.filled {
      last = before.sellers[sellers[rank]].offered
      last < rank
        and sellers[last] == sellers[rank]
        and before.filled - wanted < so_far[last] < before.filled
    }
  } by {
    prove before.is_entry_right(rank) and before.is_seller_right(sellers[rank])
  }

  prove takes_turns<Int>(so_far, sellers, before.filled)
}

// If the distance has narrowed, `previous` is the last item of the seller that has just rested.
proof fn placing_is_right(
  before: Schedule,
  after: Schedule,
  number: Int,
  previous: Int,
  wanted: Int,
  spaced_top: Int,
) {
  spec (sellers, so_far) = (before.numbers, before.positions_so_far())

  require before.is_sound(), before.is_past_goal(wanted, spaced_top), before.filled < sellers.size
  require before.offers_all_rested(), after.is_sound(), after.has_only_placed(before, number)

  spec best = before.sellers[number].offered

  require every better in 0..best { not before.offers.holds(better) }
  require if before.distance < wanted {
    before.offers_only_from(number)
      and 0 <= previous < sellers.size
      and sellers[previous] == number
      and so_far[previous] == before.filled - before.distance
  }

  claim after.is_past_goal(wanted, spaced_top)
  claim after.distance == wanted or after.offers_only_from(nobody)

  prove every better in 0..best {
    is_ruled_out<Int>(so_far, sellers, wanted, before.goal, better, before.filled)
  } by {
    waiting_item_is_ruled_out(before, wanted, better)
  }

  choosing.stays_best(
    so_far,
    after.positions_so_far(),
    sellers,
    wanted,
    before.goal,
    best,
    before.filled,
  )
  if before.distance == wanted { return }

  prove every rank in 0..sellers.size {
    if after.positions_so_far()[rank] > before.filled {
      has_waited_longer<Int>(after.positions_so_far(), sellers, best, rank)
    }
  } by {
    prove before.is_entry_right(rank) and before.is_seller_right(sellers[rank])
    spec last = if sellers[rank] == number {
      previous
    } else {
      Int(before.sellers[sellers[rank]].offered)
    }

    prove sellers[last] == sellers[rank]
      and before.filled - before.distance <= after.positions_so_far()[last] < before.filled
  }

  choosing.turns_go_on(so_far, after.positions_so_far(), sellers, spaced_top, best, before.filled)
}

proof fn last_rest_starts(before: Schedule, after: Schedule, resting: [u32], number: u32) {
  require before.is_sound(), before.rests_in_order(resting), after.has_only_placed(before, number)

  claim after.rests_in_order(resting + [number])
}
