// What's true of a Schedule as it runs, and why some seller can always take the next position.

part of schedule

spec fn Schedule.is_placed(self, rank: Int) -> Bool {
  0 <= rank < @numbers.size
    and @numbers[rank] < @sellers.size
    and rank < @sellers[@numbers[rank]].next
    and not @offers.holds(rank)
}

// Each item is queued, offered or placed, and what's placed or offered keeps the rules.
spec fn Schedule.is_sound(self) -> Bool {
  size = @numbers.size
  @entries.size == size <= max_items
    and @sellers.size <= size
    and @offers.room() >= size
    and @due_offers.room() >= size
    and 0 <= @filled == size - @sellers.sum(seller => seller.left)
    and (every rank: u32 {
      if @offers.holds(rank) { rank < size }
    })
    and (every rank in 0..size { @is_entry_right(rank) })
    and (every number in 0..@sellers.size { @is_seller_right(number) })
    and every later in 0..size {
      every rank in 0..later {
        if @is_placed(rank) {
          is_same = @numbers[rank] == @numbers[later]
          (if @is_placed(later) { @entries[rank] != @entries[later] })
            and (if is_same and @is_placed(later) { @entries[rank] + @distance <= @entries[later] })
            and (if is_same and @offers.holds(later) { @entries[rank] + @distance <= @filled })
        }
      }
    }
}

spec fn Schedule.is_entry_right(self, rank: Int) -> Bool {
  require 0 <= rank < @entries.size, @entries.size == @numbers.size <= max_items

  number = @numbers[rank]
  number < @sellers.size
    and if rank >= @sellers[number].next {
      @entries[rank] == next_from(@numbers, number, rank + 1) and not @offers.holds(rank)
    } else if @offers.holds(rank) {
      rank == @sellers[number].offered and @entries[rank] == number
    } else {
      rank <= @sellers[number].offered and @entries[rank] < @filled
    }
}

spec fn Schedule.is_seller_right(self, number: Int) -> Bool {
  require 0 <= number < @sellers.size

  seller = @sellers[number]
  (seller.next == end_of_queue or (seller.next < @numbers.size and @numbers[seller.next] == number))
    and seller.offered < @numbers.size
    and @numbers[seller.offered] == number
    and seller.left
      == count_from(@numbers, number, seller.next) + Int(@offers.holds(seller.offered))
}

spec fn Schedule.has_rested(self, number: Int) -> Bool {
  @entries.size == @numbers.size and every rank in 0..@numbers.size {
    if @numbers[rank] == number and @is_placed(rank) { @entries[rank] + @distance <= @filled }
  }
}

// Every seller that has items left either offers one, or is in `resting` until its slot comes
// around. `slot` is the one that's filled next, or -1 between rounds.
spec fn Schedule.rests_are(self, resting: [u32], slot: Int) -> Bool {
  (every at in 0..resting.size {
    number = resting[at]
    number == nobody
      or (number < @sellers.size
        and @is_placed(@sellers[number].offered)
        and @sellers[number].offered < @entries.size
        and @entries[@sellers[number].offered]
          == @filled + slot - at - (if at <= slot { @distance } else { 0 })
        and (at <= slot or slot == -1 or @sellers[number].left < @rounds_left))
  })
    and every number in 0..@sellers.size {
      @sellers[number].left == 0
        or @offers.holds(@sellers[number].offered)
        or resting.has(u32.wrap(number))
    }
}

spec fn due_in(sellers: [Seller], rounds: Int) -> Int {
  sellers.count(seller => seller.left == rounds)
}

spec fn Schedule.offers_only_due(self) -> Bool {
  every rank: u32 {
    if @due_offers.holds(rank) {
      @offers.holds(rank)
        and rank < @numbers.size
        and @numbers[rank] < @sellers.size
        and @sellers[@numbers[rank]].left == @rounds_left
    }
  }
}

// If the seller is due, that has been noticed, and it'll be looked at by the time it next could be.
spec fn Schedule.is_watched(self, number: Int) -> Bool {
  require 0 <= number < @sellers.size == @lists.buckets.size

  seller = @sellers[number]
  seller.left <= @rounds_left
    and min(seller.left, @rounds_left - 1) <= @lists.buckets[number] < @rounds_left
    and (if seller.left == @rounds_left and @offers.holds(seller.offered) {
      @due_offers.holds(seller.offered)
    })
}

spec fn Schedule.is_between_rounds(self) -> Bool {
  @due_count == 0
    and @offers_only_due()
    and @are_listed(@rounds_left + 1)
    and @lists.buckets.size == @sellers.size
    and every number in 0..@sellers.size {
      @sellers[number].left <= @lists.buckets[number] <= @rounds_left
    }
}

spec fn Schedule.is_in_round(self) -> Bool {
  @due_count == due_in(@sellers, @rounds_left)
    and @offers_only_due()
    and @are_listed(@rounds_left)
    and @rounds_left >= 1
    and @lists.buckets.size == @sellers.size
    and every number in 0..@sellers.size { @is_watched(number) }
}

spec fn Schedule.has_offer(self, slots_after: Int) -> Bool {
  any seller in @sellers {
    @offers.holds(seller.offered) and (@due_count <= slots_after or seller.left == @rounds_left)
  }
}

// What each step leaves alone.
spec fn Schedule.has_only_relisted(self, before: Schedule) -> Bool {
  @numbers == before.numbers
    and @distance == before.distance
    and @filled == before.filled
    and @rounds_left == before.rounds_left
    and @entries == before.entries
    and identical(@offers, before.offers)
    and @sellers.size == before.sellers.size
    and due_in(@sellers, @rounds_left) == due_in(before.sellers, @rounds_left)
    and every number in 0..@sellers.size {
      @sellers[number].offered == before.sellers[number].offered
        and @sellers[number].next == before.sellers[number].next
        and @sellers[number].left == before.sellers[number].left
    }
}

spec fn Schedule.has_only_changed(self, before: Schedule, number: Int) -> Bool {
  @numbers == before.numbers
    and @distance == before.distance
    and @rounds_left == before.rounds_left
    and @to_check == before.to_check
    and @lists == before.lists
    and 0 <= number < @sellers.size == before.sellers.size
    and @entries.size == before.entries.size == @numbers.size
    and @sellers[number].next_to_check == before.sellers[number].next_to_check
    and (every other in 0..@sellers.size {
      other == number or @sellers[other] == before.sellers[other]
    })
    and every rank in 0..@numbers.size {
      @numbers[rank] == number
        or (@entries[rank] == before.entries[rank]
          and @offers.holds(rank) == before.offers.holds(rank)
          and @due_offers.holds(rank) == before.due_offers.holds(rank))
    }
}

spec fn Schedule.has_only_offered(self, before: Schedule, number: Int) -> Bool {
  @has_only_changed(before, number)
    and @filled == before.filled
    and @due_count == before.due_count
    and @sellers[number].left == before.sellers[number].left
    and (@sellers[number].left == 0 or @offers.holds(@sellers[number].offered))
    and (every rank in 0..@numbers.size {
      @is_placed(rank) == before.is_placed(rank)
        and (not @is_placed(rank) or @entries[rank] == before.entries[rank])
    })
    and (if before.offers_only_due() { @offers_only_due() })
    and (if before.is_in_round() { @is_in_round() })
}

spec fn Schedule.has_only_placed(self, before: Schedule, number: Int) -> Bool {
  @has_only_changed(before, number)
    and @filled == before.filled + 1
    and before.offers.holds(before.sellers[number].offered)
    and @is_placed(@sellers[number].offered)
    and @entries[@sellers[number].offered] == before.filled
    and @sellers[number].left < @rounds_left
}

// For each seller that's listed, the list that it's in, and its place there counted from the end.
spec data Lists { buckets: List<Int> = [], depths: List<Int> = [], sizes: List<Int> }

spec fn Lists.size_of(self, bucket: Int) -> Int {
  if 0 <= bucket < @sizes.size { @sizes[bucket] } else { 0 }
}

// Puts a new seller, or the one that's first in another list, at the front of this one.
spec fn Lists.with_front(self, bucket: Int, number: Int) -> Lists {
  require 0 <= bucket < @sizes.size, 0 <= number <= @buckets.size == @depths.size
  require number == @buckets.size or 0 <= @buckets[number] < @sizes.size

  depth = @sizes[bucket] + 1
  sizes = @sizes.with_item_at(bucket, depth)
  if number == @buckets.size {
    return Lists { buckets: @buckets + [bucket], depths: @depths + [depth], sizes }
  }

  Lists {
    buckets: @buckets.with_item_at(number, bucket),
    depths: @depths.with_item_at(number, depth),
    sizes: sizes.with_item_at(@buckets[number], @depths[number] - 1),
  }
}

spec fn Lists.leads_to(self, link: Int, bucket: Int, depth: Int) -> Bool {
  if depth == 0 { return link == nobody }
  0 <= link < @buckets.size == @depths.size and @buckets[link] == bucket and @depths[link] == depth
}

// The links agree with `lists`, and so do the heads of the lists before `end`.
spec fn Schedule.are_listed(self, end: Int) -> Bool {
  @lists.buckets.size == @lists.depths.size <= @sellers.size
    and end <= @lists.sizes.size
    and @rounds_left < @lists.sizes.size
    and (every number in 0..@lists.buckets.size {
      (bucket, depth) = (@lists.buckets[number], @lists.depths[number])
      0 <= bucket < @to_check.size
        and 1 <= depth <= @lists.size_of(bucket)
        and @lists.leads_to(@sellers[number].next_to_check, bucket, depth - 1)
        and every other in 0..number {
          @lists.buckets[other] != bucket or @lists.depths[other] != depth
        }
    })
    and every bucket in 0..end {
      if bucket < @to_check.size {
        @lists.leads_to(@to_check[bucket], bucket, @lists.size_of(bucket))
      } else {
        @lists.size_of(bucket) == 0
      }
    }
}

// How many due sellers have been moved on from this round's list.
spec fn found_due(sellers: [Seller], buckets: [Int], rounds: Int) -> Int {
  count = min(sellers.size, buckets.size)
  if count == 0 { return 0 }
  found_due(sellers[..count - 1], buckets, rounds)
    + Int(sellers[count - 1].left == rounds and buckets[count - 1] < rounds)
}

proof fn one_more_found(sellers: [Seller], before: [Int], after: [Int], rounds: Int, number: Int) {
  require sellers.size <= before.size == after.size, 0 <= number < before.size
  require before[number] == rounds, after[number] < rounds
  require every other in 0..before.size { other == number or after[other] == before[other] }

  claim found_due(sellers, after, rounds)
    == found_due(sellers, before, rounds)
      + Int(number < sellers.size and sellers[number].left == rounds)

  if sellers.size > 0 {
    one_more_found(sellers[..sellers.size - 1], before, after, rounds, number)
  }
}

proof fn all_are_found(sellers: [Seller], buckets: [Int], rounds: Int) {
  require sellers.size <= buckets.size

  claim 0 <= found_due(sellers, buckets, rounds) <= sellers.size
  claim if every bucket in buckets { bucket < rounds } {
    found_due(sellers, buckets, rounds) == due_in(sellers, rounds)
  }

  claim if every number in 0..sellers.size { sellers[number].left <= buckets[number] } {
    found_due(sellers, buckets, rounds) == 0
  }

  if sellers.size > 0 { all_are_found(sellers[..sellers.size - 1], buckets, rounds) }
}

// The items that are left fill the rounds that are left, so at most `distance` sellers can be due.
proof fn next_round_fits(sellers: [Seller], rounds: Int, distance: Int) {
  require sellers.sum(seller => seller.left) == (rounds - 1) * distance

  claim rounds <= 1 or due_in(sellers, rounds - 1) <= distance

  items_are_bounded(sellers, rounds - 1)
}

proof fn items_are_bounded(sellers: [Seller], rounds: Int) {
  spec items = sellers.sum(seller => seller.left)
  claim due_in(sellers, rounds) * rounds <= items
  claim if rounds >= 1 and every seller in sellers { seller.left <= rounds } {
    items <= sellers.count(seller => seller.left >= 1) * (rounds - 1) + due_in(sellers, rounds)
  }

  if sellers.size > 0 { items_are_bounded(sellers[..sellers.size - 1], rounds) }
}

// There are no more sellers with this many items than a list that has them all is long.
proof fn listed_count(sellers: [Seller], least: Int, listed: [u32]) {
  require sellers.size <= max_items
  require every number in 0..sellers.size {
    sellers[number].left < least or listed.has(u32(number))
  }

  claim sellers.count(seller => seller.left >= least) <= listed.size

  if sellers.size > 0 {
    spec last = sellers.size - 1
    if sellers[last].left >= least and listed.find(u32(last)) is some(at) {
      listed_count(sellers[..last], least, listed.without(at))
    } else {
      listed_count(sellers[..last], least, listed)
    }
  }
}

proof fn offering_ends_rest(before: Schedule, after: Schedule, resting: [u32], slot: Int) {
  require 0 <= slot < resting.size == before.distance, before.sellers.size <= max_items
  require before.rests_are(resting, slot), after.has_only_offered(before, resting[slot])
  require before.is_sound()

  claim after.rests_are(resting.with_item_at(slot, nobody), slot)
}

proof fn placing_starts_rest(
  before: Schedule,
  after: Schedule,
  others: [u32],
  resting: [u32],
  slot: Int,
) {
  require 0 <= slot < resting.size == others.size, others[slot] == nobody, before.is_sound()
  require resting == others.with_item_at(slot, resting[slot])
  require before.rests_are(others, slot), after.has_only_placed(before, resting[slot])

  claim after.rests_are(resting, slot - 1)
}

// Only `slot` due sellers can be resting, so if there are more, one has rested. And the sellers in
// the other slots haven't enough items to fill the feed.
proof fn someone_has_rested(schedule: Schedule, resting: [u32], slot: Int) {
  spec (sellers, rounds) = (schedule.sellers, schedule.rounds_left)

  require 0 <= slot < resting.size, sellers.size <= max_items, schedule.is_in_round()
  require sellers.sum(seller => seller.left) == (rounds - 1) * resting.size + slot + 1
  require schedule.rests_are(resting, slot), resting[slot] == nobody

  claim schedule.has_offer(slot)

  if not schedule.has_offer(slot) {
    if schedule.due_count > slot {
      listed_count(sellers, rounds, resting[..slot])
    } else {
      listed_count(sellers, 1, resting[..slot] + resting[slot + 1..])
      items_are_bounded(sellers, rounds)
      prove sellers.count(seller => seller.left >= 1) * (rounds - 1) <= resting.size * (rounds - 1)
    }
  }
}

// Each placed item's position, and -1 for the others.
spec fn Schedule.places(self) -> [Int] {
  opaque

  claim result.size == @entries.size and every rank in 0..result.size {
    result[rank] == if @is_placed(rank) { @entries[rank] } else { -1 }
  }

  range_list(0, @entries.size)
    .map(rank => if @is_placed(rank) { Int(@entries.get(rank) else 0) } else { -1 })
}

spec fn Schedule.has_been_fair(self, end: Int) -> Bool {
  is_fair(@places(), @numbers, @distance, end)
}

// Once the due sellers need all of a round's slots, they get them.
spec fn Schedule.promised_end(self) -> Int {
  round_end = @numbers.size - (@rounds_left - 1) * @distance
  if @filled + @due_count == round_end { round_end } else { @filled }
}

spec fn Schedule.has_placed_best(self, before: Schedule, number: Int, slots_after: Int) -> Bool {
  require 0 <= number < @sellers.size == before.sellers.size

  (best, is_due) = (@sellers[number].offered, before.sellers[number].left == @rounds_left)
  is_tight = before.due_count > slots_after
  best == before.sellers[number].offered
    and @sellers[number].next == before.sellers[number].next
    and @due_count == before.due_count - Int(is_due)
    and (is_due or not is_tight)
    and (every rank in 0..@entries.size {
      rank == best
        or (rank < before.entries.size
          and @entries[rank] == before.entries[rank]
          and @offers.holds(rank) == before.offers.holds(rank))
    })
    and every rank: u32 {
      rank >= best
        or not (if is_tight { before.due_offers.holds(rank) } else { before.offers.holds(rank) })
    }
}

proof fn same_places_stay_fair(before: Schedule, after: Schedule, end: Int, new_end: Int) {
  require before.has_been_fair(end),
    end <= new_end,
    before.numbers == after.numbers,
    before.distance == after.distance
  require before.entries.size == after.entries.size,
    every rank in 0..after.entries.size {
      after.is_placed(rank) == before.is_placed(rank)
        and (not after.is_placed(rank) or after.entries[rank] == before.entries[rank])
    }

  claim after.has_been_fair(new_end)

  prove after.places() == before.places()
}

proof fn offer_has_all_left(schedule: Schedule, rank: Int) {
  require schedule.is_sound(), 0 <= rank < schedule.numbers.size, schedule.offers.holds(rank)

  spec number = schedule.numbers[rank]
  claim schedule.sellers[number].offered == rank
    and schedule.sellers[number].left == left_from(schedule.numbers, rank)

  spec next = min(schedule.sellers[number].next, schedule.numbers.size)

  counts_skip(schedule.numbers, number, rank + 1, next)
}

// An item that isn't placed is offered, unless it has to wait for its seller.
proof fn waiting_item_is_blocked(schedule: Schedule, resting: [u32], slot: Int, rank: Int) {
  require schedule.is_sound(),
    schedule.rests_are(resting, slot),
    0 <= slot < resting.size == schedule.distance
  require resting[slot] == nobody,
    0 <= rank < schedule.numbers.size,
    not schedule.is_placed(rank),
    not schedule.offers.holds(rank)

  claim passing.is_blocked(
    schedule.places(),
    schedule.numbers,
    schedule.distance,
    rank,
    schedule.filled,
  )
}

proof fn placing_is_fair(
  before: Schedule,
  after: Schedule,
  resting: [u32],
  slot: Int,
  number: Int,
) {
  spec sellers = before.numbers
  spec distance = before.distance

  require before.is_sound(),
    before.is_in_round(),
    before.rests_are(resting, slot),
    before.due_count <= slot + 1
  require 0 <= slot < resting.size == distance,
    resting[slot] == nobody,
    before.has_been_fair(before.promised_end())
  require sellers.size - before.filled == (before.rounds_left - 1) * distance + slot + 1
  require after.has_only_placed(before, number), after.has_placed_best(before, number, slot)

  claim after.has_been_fair(after.promised_end())

  spec (best, places) = (after.sellers[number].offered, after.places())
  offer_has_all_left(before, best)
  prove places == before.places().with_item_at(best, before.filled)
  prove every rank in 0..sellers.size { before.places()[rank] < before.filled }

  prove every rank in 0..sellers.size {
    every better in 0..rank {
      passes_fairly(places, sellers, distance, after.promised_end(), better, rank)
    }
  } by {
    if rank != best {
      passing.stays_fair(
        before.places(),
        places,
        sellers,
        distance,
        before.filled,
        before.promised_end(),
        after.promised_end(),
        better,
        rank,
      )
    } else if before.offers.holds(better) {
      prove before.is_entry_right(better) and before.is_watched(sellers[better])
    } else {
      waiting_item_is_blocked(before, resting, slot, better)
    }
  }
}
