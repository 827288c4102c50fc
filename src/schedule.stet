// Decides each item's position, by filling the feed from the top with the best item allowed.
//
// The feed is cut into rounds of `distance` slots, counted from the bottom, so only the top round
// can be short. A seller fits at most one item in a round, so one that has as many items left as
// there are rounds is *due*: it has to appear in this round. Any rested seller may take a slot
// until the round has only as many slots left as due sellers, and from then on only those may.
// That's the last moment to promote them, so no item is ever passed over needlessly.

import ./crowding { Crowding }
import ./queues { Queues, end_of_queue }
import ./rank_set { RankSet }

const nobody: u32 = 0xffff_ffff

type Seller {
  // The item that it offered last, which may have been placed since, and the one after that.
  offered: u32,
  next: u32,
  // How many of its items have no position yet.
  left: u32,
  // The following seller in its list in `to_check`.
  next_to_check: u32,
}

type Schedule {
  // An item's entry links to the seller's next item while it's queued, is the seller's number once
  // it's offered, and is its position once it's placed. So one array serves for all three.
  entries: List<u32>,
  sellers: List<Seller>,
  // The first item of each seller that has rested for long enough.
  offers: RankSet,
  // Those of the offers that come from due sellers.
  due_offers: RankSet,
  // How many due sellers have yet to appear in this round, including any that are resting.
  due_count: Int = 0,
  // This includes the current round.
  rounds_left: Int,
  // For each number of rounds left, a list of the sellers that could first be due then.
  to_check: List<u32> = [],
}

// Returns the new position of each rank.
pub fn positions(take queues: Queues, distance: Int) -> List<u32> {
  require 1 <= distance <= queues.links.size
  require Crowding.of(queues) is some(crowding) and crowding.widest_distance(distance) == distance

  size = queues.links.size
  var schedule = Schedule.new(queues, size.ceil_div(distance))

  // Who took each slot of the round before. A seller has rested when its slot comes around again.
  var resting = List.filled(distance, nobody)
  var position = 0
  while schedule.rounds_left > 0 {
    schedule.find_due_sellers()
    slots = size - position - (schedule.rounds_left - 1) * distance
    for slots_after in reverse 0..slots {
      if resting[slots_after] != nobody { schedule.offer_next(resting[slots_after]) }
      resting[slots_after] = schedule.place_best(u32(position), slots_after)
      position += 1
    }

    schedule.rounds_left -= 1
  }

  take schedule.entries
}

fn Schedule.new(take queues: Queues, rounds: Int) -> Schedule {
  Queues { links, sellers, .. } = take queues
  size = links.size
  var schedule = Schedule {
    entries: links,
    sellers: sellers.map(queue => {
      Seller { offered: queue.first, next: queue.first, left: queue.size, next_to_check: nobody }
    }),
    offers: RankSet.new(size),
    due_offers: RankSet.new(size),
    rounds_left: rounds,
  }

  for number, queue in sellers {
    schedule.to_check.grow_to(Int(queue.size) + 1, nobody)
    schedule.check_later(u32(number), queue.size)
    schedule.offer_next(u32(number))
  }

  schedule
}

// A seller with n items left can't be due until n rounds are left, so it isn't looked at till then.
// That comes to at most one look for each item.
fn Schedule.find_due_sellers(edit self) {
  if @rounds_left >= @to_check.size { return }

  var number = @to_check[@rounds_left]
  while number != nobody {
    seller = @sellers[number]
    if seller.left == @rounds_left {
      @due_count += 1
      if @offers.has(seller.offered) { @due_offers.add(seller.offered) }
    }

    @check_later(number, min(Int(seller.left), @rounds_left - 1))
    number = seller.next_to_check
  }
}

fn Schedule.check_later(edit self, number: u32, rounds_left: Int) {
  @sellers[number].next_to_check = replace(edit @to_check[rounds_left], number)
}

inline fn Schedule.offer_next(edit self, number: u32) {
  edit seller = @sellers[number]
  rank = seller.next
  if rank == end_of_queue { return }

  seller.offered = rank
  seller.next = replace(edit @entries[rank], number)
  @offers.add(rank)
  if seller.left == @rounds_left { @due_offers.add(rank) }
}

// Gives the position to the best item allowed, and returns its seller's number.
inline fn Schedule.place_best(edit self, position: u32, slots_after: Int) -> u32 {
  best = if @due_count > slots_after { @due_offers.best() } else { @offers.best() }
  rank = best else panic("some seller has rested, since the counts allow the distance")
  number = replace(edit @entries[rank], position)
  @offers.remove(rank)

  edit seller = @sellers[number]
  if seller.left == @rounds_left {
    @due_offers.remove(rank)
    @due_count -= 1
  }

  seller.left -= 1
  @entries.prefetch(seller.next)  // This can be far down the feed, so it's fetched during the rest.
  number
}
