// Decides each item's position, by filling the feed from the top with the best item allowed.
//
// The spacing has to last down to a *goal*, which may be the whole feed. That stretch is cut into
// rounds of `distance` slots, counted from its bottom, so only the top round can be short. A seller
// fits at most one item in a round, so one that has an item for every round that's left is *due*:
// it can appear in this round at no cost to the later ones. Those can only spare so many items, so
// a round needs some of the due sellers, and all of them if the goal is the whole feed. Any rested
// seller may take a slot until the round has only that many slots left, and from then on only due
// ones may. That's the last moment to promote them, so no item is ever passed over needlessly.
//
// Past the goal nobody is promoted, and the distance narrows whenever no seller has rested.

part proofs/placing, proofs/schedule

import ../queues { Queues, end_of_queue, max_items, next_from }
import ./rank_set { RankSet }
import ./supply
import ../proofs/counting { counts_skip }
import ../proofs/rules {
  agree_above, count_from, has_waited_longer, is_best_top, is_dead_end, is_reordering, is_ruled_out,
  keeps_apart, opens_with_best, spaces_top, takes_turns,
}
import ./proofs/choosing
import ./proofs/stretch { Stretch }

const nobody: u32 = 0xffff_ffff

type Seller {
  // The item that it offered last, which may have been placed since, and the one after that.
  offered: u32,
  next: u32,
  // How many of its items have no position yet.
  left: u32,
  // The following seller in its list in `to_check`.
  next_to_check: u32,
  // For proofs: how many rounds were left when it last appeared.
  last_round: ProofOnly<Int>,
}

type Schedule {
  // An item's entry links to the seller's next item while it's queued, is the seller's number once
  // it's offered, and is its position once it's placed. So one array serves for all three.
  entries: List<u32>,
  sellers: List<Seller>,
  // The first item of each seller that has rested for long enough.
  offers: RankSet,
  // Those of the offers that come from due sellers.
  due_offers: RankSet,
  // How many more due sellers have to appear in this round. It's negative if there are items to
  // spare even without them.
  due_count: Int,
  // This includes the current round.
  rounds_left: Int,
  // For each number of rounds left, a list of the sellers that could first be due then.
  to_check: List<u32> = [],
  // For proofs: each rank's seller, the first empty position, and who is where in those lists.
  numbers: ProofOnly<List<u32>>,
  distance: ProofOnly<Int>,
  goal: ProofOnly<Size>,
  filled: ProofOnly<Int> = proof_only(0),
  lists: ProofOnly<Lists>,
}

pub data Placement {
  // The new position of each rank.
  positions: List<u32>,
  // How many positions at the top keep the distance, and the distance that all of them keep.
  spaced_top: Size,
  achieved: Int,
}

pub spec fn Placement.is_right(self, sellers: [Int], distance: Int, goal: Int) -> Bool {
  is_reordering(@positions)
    and keeps_apart(@positions, sellers, @achieved)
    and goal <= @spaced_top <= sellers.size
    and spaces_top(@positions, sellers, distance, @spaced_top)
    and is_best_top(@positions, sellers, distance, goal)
    and if @spaced_top == sellers.size {
      @achieved == distance
    } else {
      1 <= @achieved < distance
        and not keeps_apart(@positions, sellers, @achieved + 1)
        and is_dead_end(@positions, sellers, distance, @spaced_top)
        and takes_turns(@positions, sellers, @spaced_top)
    }
}

internal fn place(take queues: Queues, distance: Int, goal: Size) -> Placement {
  require 1 <= distance <= queues.links.size, goal <= queues.links.size
  proved require queues.is_threaded() and supply.can_fill(queues.counts(), distance, goal)

  // The whole feed is to be spaced, and its top round has a slot for the best item.
  spec spares_best = goal == old queues.links.size
    and supply.can_spare(
      (old queues).counts(),
      count_from(old queues.numbers, old queues.numbers[0], 0),
      distance,
      goal.ceil_div(distance),
    )

  claim result.is_right(old queues.numbers, distance, goal)
  claim if spares_best { opens_with_best(result.positions) }

  var schedule = Schedule.new(queues, goal, goal.ceil_div(distance), proof_only(distance))
  proof choosing.starts_best(schedule.positions_so_far(), schedule.numbers, distance, goal)

  // Who took each slot of the round before. A seller has rested when its slot comes around again.
  var resting = List.filled(distance, nobody)
  var position = 0
  while schedule.rounds_left > 0 {
    spec rounds = schedule.rounds_left

    invariant schedule.numbers == old queues.numbers,
      schedule.distance == distance,
      schedule.goal == goal
    invariant schedule.filled == position, schedule.is_sound(), resting.size == distance
    invariant rounds >= 0, (rounds - 1) * distance < goal - position <= rounds * distance
    invariant position == 0 or goal - position == rounds * distance
    invariant schedule.is_between_rounds() and schedule.rests_are(resting, -1)
    invariant rounds == 0 or supply.of(schedule.counts(), rounds - 1) >= (rounds - 1) * distance
    invariant schedule.has_been_best(distance), not spares_best or schedule.favors_best()
    decreases schedule.rounds_left

    spec unchecked = schedule
    schedule.find_due_sellers()
    proof positions_are_kept(unchecked, schedule)
    slots = goal - position - (schedule.rounds_left - 1) * distance
    for slots_after in reverse 0..slots {
      invariant schedule.numbers == old queues.numbers,
        schedule.distance == distance,
        schedule.goal == goal
      invariant goal - position == (schedule.rounds_left - 1) * distance + slots_after
      invariant schedule.is_in_round() and schedule.rests_are(resting, slots_after - 1)

      // The round always has a slot for each due seller that it still needs.
      invariant schedule.due_count <= slots_after and schedule.has_been_best(distance)
      invariant not spares_best or schedule.favors_best()

      schedule.fill_slot(edit resting, u32(position), slots_after)
      position += 1
    }

    proof supply.fewer_rounds_are_full(schedule.counts(), schedule.rounds_left - 1, distance)
    schedule.rounds_left -= 1
  }

  resting.reverse()
  (spaced_top, achieved) = schedule.fill_past_goal(Deque.of(resting), goal)
  prove every seller in schedule.sellers { seller.left == 0 }
  prove every rank in 0..schedule.entries.size { schedule.is_placed(rank) }
  prove schedule.positions_so_far() == schedule.entries
  Placement { positions: take schedule.entries, spaced_top, achieved }
}

inline fn Schedule.fill_slot(edit self, edit resting: [u32], position: u32, slot: Int) {
  proved require @is_sound(), @is_in_round(), @rests_are(resting, slot), position == @filled
  proved require 0 <= slot < resting.size == @distance, @due_count <= slot + 1
  proved require @goal - position == (@rounds_left - 1) * @distance + slot + 1
  proved require @has_been_best(@distance), @goal <= @numbers.size

  claim @has_been_best(@distance), if (old self).favors_best() { @favors_best() }
  claim @is_sound(), @is_in_round(), @rests_are(resting, slot - 1), @due_count <= slot
  claim @numbers == old @numbers, @distance == old @distance, @rounds_left == old @rounds_left
  claim @filled == position + 1, @goal == old @goal

  if resting[slot] != nobody { @offer_next(resting[slot]) }

  // The slot's last seller is no longer resting.
  prove @rests_are(resting.with_item_at(slot, nobody), slot) by {
    if resting[slot] != nobody { offering_ends_rest(old self, self, resting, slot) }
  }

  proof positions_are_kept(old self, self)
  spec (offered, others) = (self, resting.with_item_at(slot, nobody))
  proof someone_has_rested(self, others, slot)
  resting[slot] = @place_best(position, slot)
  proof placing_starts_rest(offered, self, others, resting, slot)
  proof slot_gets_best(offered, self, slot, resting[slot])
}

// `resting` has the sellers of the latest positions, from the top down, so its size is the distance
// that's being kept. Returns the spaced top's length, and what's left of that distance.
fn Schedule.fill_past_goal(edit self, take resting: Deque<u32>, goal: Size) -> (Size, Int) {
  spec wanted = old @distance

  proved require @is_sound(), @rests_in_order(resting.items()), resting.size == @distance >= 1
  proved require @has_been_best(@distance), goal == @goal == @filled

  claim @is_sound(), @is_past_goal(wanted, result.0), result.1 == @distance
  claim @numbers == old @numbers, @goal == goal, @filled == @numbers.size
  claim goal < @numbers.size or @positions_so_far() == (old self).positions_so_far()

  var spaced_top: Size = @entries.size, position: Size = goal
  while position < @entries.size {
    invariant @numbers == old @numbers, @goal == goal, @filled == position
    invariant @is_sound(), @rests_in_order(resting.items()), resting.size == @distance
    invariant @is_past_goal(wanted, spaced_top), @distance == wanted or @offers_only_from(nobody)
    decreases @entries.size - position + resting.size

    spec (before, all_resting) = (self, resting.items())
    rested = resting.pop_front() else panic("a seller with items left offers one or is resting")
    spec previous = if rested == nobody { -1 } else { Int(@sellers[rested].offered) }
    if rested != nobody { @offer_next(rested) }
    proof first_rest_ends(before, self, all_resting)

    best = @offers.best()
    proof positions_are_kept(before, self)
    spec offered = self
    if best is some(rank) {
      number = @place_offer(rank, u32(position))
      proof placing_is_right(offered, self, number, previous, wanted, spaced_top)
      proof last_rest_starts(offered, self, resting.items(), number)
      resting.push_back(number)
      position += 1
    } else {
      // The next seller's rest is cut short, so from here on the sellers take turns.
      @distance = proof_only(resting.size)
      proof narrowing_is_right(offered, self, resting.items(), wanted, spaced_top)
      spaced_top = min(spaced_top, position)
    }
  }

  (spaced_top, resting.size)
}

fn Schedule.new(
  take queues: Queues,
  goal: Size,
  rounds: Size,
  distance: ProofOnly<Int>,
) -> Schedule {
  proved require queues.is_threaded(), goal <= supply.of(queues.counts(), rounds)

  claim result.numbers == old queues.numbers, result.distance == distance, result.filled == 0
  claim result.rounds_left == rounds, result.is_sound(), result.is_between_rounds()
  claim every seller in result.sellers { result.offers.holds(seller.offered) }
  claim result.goal == goal, result.counts() == (old queues).counts()

  due_count = goal - supply.for_rounds(queues, rounds)
  Queues { links, sellers, numbers, .. } = take queues
  size = links.size
  last_round: ProofOnly<Int> = proof_only(rounds + 1)
  var schedule = Schedule {
    entries: links,
    sellers: sellers.map(queue => {
      Seller {
        offered: queue.first,
        next: queue.first,
        left: queue.size,
        next_to_check: nobody,
        last_round,
      }
    }),
    offers: RankSet.new(size),
    due_offers: RankSet.new(size),
    due_count,
    rounds_left: rounds,
    numbers,
    distance,
    goal: proof_only(goal),
    lists: proof_only(Lists { sizes: range_list(0, rounds + 1).map(_ => 0) }),
  }

  for number, queue in sellers {
    invariant schedule.rounds_left == rounds,
      schedule.is_sound(),
      schedule.due_count == due_count,
      schedule.goal == goal
    invariant schedule.sellers.size == sellers.size, schedule.lists.buckets.size == number
    invariant schedule.are_listed(rounds + 1), schedule.offers_only_due()
    invariant every other in 0..sellers.size {
      schedule.sellers[other].left == sellers[other].size
        and schedule.sellers[other].last_round > rounds
        and (other >= number or schedule.lists.buckets[other] == min(sellers[other].size, rounds))
        and schedule.offers.holds(schedule.sellers[other].offered) == (other < number)
    }

    first_due = min(Int(queue.size), rounds)
    schedule.to_check.grow_to(first_due + 1, nobody)
    schedule.check_later(u32(number), first_due)
    schedule.offer_next(u32(number))
  }

  schedule
}

// A seller with n items left can't be due until n rounds are left, so it isn't looked at till then.
// That comes to at most one look for each item.
fn Schedule.find_due_sellers(edit self) {
  proved require @is_sound(), @is_between_rounds(), @rounds_left >= 1

  claim @is_sound(), @is_in_round(), @has_only_relisted(old self)

  proof due_sellers_add_supply(@sellers, @rounds_left)
  if @rounds_left >= @to_check.size { return }

  var number = @to_check[@rounds_left]
  proof all_are_found(@sellers, @lists.buckets, @rounds_left)
  while number != nobody {
    invariant @is_sound(),
      @has_only_relisted(old self),
      @are_listed(@rounds_left),
      @offers_only_due()
    invariant @lists.buckets.size == @sellers.size, @rounds_left < @to_check.size
    invariant @lists.leads_to(number, @rounds_left, @lists.size_of(@rounds_left))
    invariant every other in 0..@sellers.size {
      @lists.buckets[other] <= @rounds_left
        and (@lists.buckets[other] == @rounds_left or @is_watched(other))
    }

    invariant @due_count == old @due_count + found_due(old @sellers, @lists.buckets, @rounds_left)
    decreases @lists.size_of(@rounds_left)

    spec buckets = @lists.buckets
    proof all_are_found(old @sellers, buckets, @rounds_left)
    seller = @sellers[number]
    if seller.left >= @rounds_left {
      @due_count += 1
      if @offers.has(seller.offered) { @due_offers.add(seller.offered) }
    }

    @check_later(number, min(Int(seller.left), @rounds_left - 1))
    proof one_more_found(old @sellers, buckets, @lists.buckets, @rounds_left, number)
    number = seller.next_to_check
  }

  proof all_are_found(old @sellers, @lists.buckets, @rounds_left)
}

fn Schedule.check_later(edit self, number: u32, rounds_left: Int) {
  // The seller is either new, or first in this round's list.
  spec is_new = number == (old @lists).buckets.size
  spec end = old @rounds_left + Int(is_new)
  proved require @is_sound(), @are_listed(end), number < @sellers.size
  proved require 0 <= rounds_left < min(end, @to_check.size)
  proved require is_new or @lists.leads_to(number, @rounds_left, @lists.size_of(@rounds_left))

  claim @is_sound(), @are_listed(end), @has_only_relisted(old self)
  claim @lists.buckets
    == if is_new {
      old @lists.buckets + [rounds_left]
    } else {
      (old @lists.buckets).with_item_at(number, rounds_left)
    }

  claim if not is_new {
    @lists.size_of(@rounds_left) == (old @lists).size_of(@rounds_left) - 1 >= 0
      and @lists.leads_to(
        (old @sellers)[number].next_to_check,
        @rounds_left,
        @lists.size_of(@rounds_left),
      )
  }

  @sellers[number].next_to_check = replace(edit @to_check[rounds_left], number)
  @lists = proof_only(@lists.with_front(rounds_left, number))
}

inline fn Schedule.offer_next(edit self, number: u32) {
  proved require @is_sound(), number < @sellers.size, @has_rested(number)
  proved require not @offers.holds(@sellers[number].offered)

  claim @is_sound(), @has_only_offered(old self, number)

  edit seller = @sellers[number]
  rank = seller.next
  if rank == end_of_queue { return }

  seller.offered = rank
  seller.next = replace(edit @entries[rank], number)
  @offers.add(rank)
  if seller.left >= @rounds_left { @due_offers.add(rank) }
}

// Gives the position to the best item allowed, and returns its seller's number.
inline fn Schedule.place_best(edit self, position: u32, slots_after: Int) -> u32 {
  proved require @is_sound(), @is_in_round(), position == @filled, @due_count <= slots_after + 1
  proved require @has_offer(slots_after)

  claim @is_sound(), @is_in_round(), @due_count <= slots_after, @has_only_placed(old self, result)
  claim @has_placed_best(old self, result, slots_after)

  proof supply_is_bounded(@sellers, @rounds_left - 1)
  best = if @due_count > slots_after { @due_offers.best() } else { @offers.best() }
  rank = best else panic("some seller has rested, since the counts allow the distance")
  if @sellers[@entries[rank]].left >= @rounds_left {
    @due_offers.remove(rank)
    @due_count -= 1
  }

  number = @place_offer(rank, position)
  prove @counts() == (old self).counts().with_item_at(number, (old @sellers)[number].left - 1)
  number
}

// Returns the number of the item's seller.
inline fn Schedule.place_offer(edit self, rank: u32, position: u32) -> u32 {
  proved require @is_sound(), @offers.holds(rank), position == @filled

  claim @is_sound(), @has_only_placed(old self, result), rank == @sellers[result].offered
  claim @due_count == old @due_count, identical(@due_offers, old @due_offers)

  number = replace(edit @entries[rank], position)
  @offers.remove(rank)
  @filled = proof_only(position + 1)

  edit seller = @sellers[number]
  seller.left -= 1
  seller.last_round = proof_only(@rounds_left)
  @entries.prefetch(seller.next)  // This can be far down the feed, so it's fetched during the rest.
  number
}
