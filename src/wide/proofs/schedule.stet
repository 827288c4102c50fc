// What's true of a Schedule as it runs, and why some seller can always take the next position.

part of schedule

spec fn Schedule.is_placed(self, rank: Int) -> Bool {
  0 <= rank < @numbers.size
    and @numbers[rank] < @sellers.size
    and rank < @sellers[@numbers[rank]].next
    and not @offers.holds(rank)
}

// Each item is queued, offered or placed, and what's placed or offered keeps the rules.
spec fn Schedule.is_sound(self) -> Bool {
  size = @numbers.size
  @entries.size == size <= max_items
    and @sellers.size <= size
    and @offers.room() >= size
    and @due_offers.room() >= size
    and 0 <= @filled == size - @sellers.sum(seller => seller.left)
    and (every rank: u32 {
      if @offers.holds(rank) { rank < size }
    })
    and (every rank in 0..size { @is_entry_right(rank) })
    and (every number in 0..@sellers.size { @is_seller_right(number) })
    and every later in 0..size {
      every rank in 0..later {
        if @is_placed(rank) {
          is_same = @numbers[rank] == @numbers[later]
          (if @is_placed(later) { @entries[rank] != @entries[later] })
            and (if is_same and @is_placed(later) { @entries[rank] + @distance <= @entries[later] })
            and (if is_same and @offers.holds(later) { @entries[rank] + @distance <= @filled })
        }
      }
    }
}

spec fn Schedule.is_entry_right(self, rank: Int) -> Bool {
  require 0 <= rank < @entries.size, @entries.size == @numbers.size <= max_items

  number = @numbers[rank]
  number < @sellers.size
    and if rank >= @sellers[number].next {
      @entries[rank] == next_from(@numbers, number, rank + 1) and not @offers.holds(rank)
    } else if @offers.holds(rank) {
      rank == @sellers[number].offered and @entries[rank] == number
    } else {
      rank <= @sellers[number].offered and @entries[rank] < @filled
    }
}

spec fn Schedule.is_seller_right(self, number: Int) -> Bool {
  require 0 <= number < @sellers.size

  seller = @sellers[number]
  (seller.next == end_of_queue or (seller.next < @numbers.size and @numbers[seller.next] == number))
    and seller.offered < @numbers.size
    and @numbers[seller.offered] == number
    and seller.left
      == count_from(@numbers, number, seller.next) + Int(@offers.holds(seller.offered))
}

spec fn Schedule.has_rested(self, number: Int) -> Bool {
  @entries.size == @numbers.size and every rank in 0..@numbers.size {
    if @numbers[rank] == number and @is_placed(rank) { @entries[rank] + @distance <= @filled }
  }
}

// Every seller that has items left either offers one, or is in `resting` until its slot comes
// around. `slot` is the one that's filled next, or -1 between rounds.
spec fn Schedule.rests_are(self, resting: [u32], slot: Int) -> Bool {
  (every at in 0..resting.size {
    number = resting[at]
    number == nobody
      or (number < @sellers.size
        and @is_placed(@sellers[number].offered)
        and @sellers[number].offered < @entries.size
        and @entries[@sellers[number].offered]
          == @filled + slot - at - (if at <= slot { @distance } else { 0 })
        and (at <= slot or slot == -1 or @sellers[number].last_round == @rounds_left))
  }) and @offers_or_rests(resting)
}

spec fn Schedule.offers_or_rests(self, resting: [u32]) -> Bool {
  every number in 0..@sellers.size {
    @sellers[number].left == 0
      or @offers.holds(@sellers[number].offered)
      or resting.has(u32.wrap(number))
  }
}

spec fn Schedule.counts(self) -> [Int] { @sellers.map(seller => Int(seller.left)) }

// How many due sellers have yet to appear in this round.
spec fn due_in(sellers: [Seller], rounds: Int) -> Int {
  sellers.count(seller => seller.left >= rounds and seller.last_round > rounds)
}

spec fn Schedule.offers_only_due(self) -> Bool {
  every rank: u32 {
    if @due_offers.holds(rank) {
      @offers.holds(rank)
        and rank < @numbers.size
        and @numbers[rank] < @sellers.size
        and @sellers[@numbers[rank]].left >= @rounds_left
    }
  }
}

// If the seller is due, that has been noticed, and it'll be looked at by the time it next could be.
spec fn Schedule.is_watched(self, number: Int) -> Bool {
  require 0 <= number < @sellers.size == @lists.buckets.size

  seller = @sellers[number]
  seller.last_round >= @rounds_left
    and min(seller.left, @rounds_left - 1) <= @lists.buckets[number] < @rounds_left
    and (if seller.left >= @rounds_left and @offers.holds(seller.offered) {
      @due_offers.holds(seller.offered)
    })
}

spec fn Schedule.is_between_rounds(self) -> Bool {
  @due_count == @goal - @filled - supply.of(@counts(), @rounds_left) <= 0
    and @offers_only_due()
    and @are_listed(@rounds_left + 1)
    and @lists.buckets.size == @sellers.size
    and every number in 0..@sellers.size {
      min(@sellers[number].left, @rounds_left)
        <= @lists.buckets[number]
        <= @rounds_left
        < @sellers[number].last_round
    }
}

spec fn Schedule.is_in_round(self) -> Bool {
  @due_count == @goal - @filled - supply.of(@counts(), @rounds_left - 1)
    and @due_count <= due_in(@sellers, @rounds_left)
    and @offers_only_due()
    and @are_listed(@rounds_left)
    and @rounds_left >= 1
    and @lists.buckets.size == @sellers.size
    and every number in 0..@sellers.size { @is_watched(number) }
}

spec fn Schedule.has_offer(self, slots_after: Int) -> Bool {
  any seller in @sellers {
    @offers.holds(seller.offered) and (@due_count <= slots_after or seller.left >= @rounds_left)
  }
}

// What each step leaves alone.
spec fn Schedule.has_only_relisted(self, before: Schedule) -> Bool {
  @numbers == before.numbers
    and @distance == before.distance
    and @filled == before.filled
    and @rounds_left == before.rounds_left
    and @goal == before.goal
    and @counts() == before.counts()
    and @entries == before.entries
    and identical(@offers, before.offers)
    and @sellers.size == before.sellers.size
    and due_in(@sellers, @rounds_left) == due_in(before.sellers, @rounds_left)
    and every number in 0..@sellers.size {
      @sellers[number].offered == before.sellers[number].offered
        and @sellers[number].next == before.sellers[number].next
        and @sellers[number].left == before.sellers[number].left
        and @sellers[number].last_round == before.sellers[number].last_round
    }
}

spec fn Schedule.has_only_changed(self, before: Schedule, number: Int) -> Bool {
  @numbers == before.numbers
    and @distance == before.distance
    and @rounds_left == before.rounds_left
    and @goal == before.goal
    and @to_check == before.to_check
    and @lists == before.lists
    and 0 <= number < @sellers.size == before.sellers.size
    and @entries.size == before.entries.size == @numbers.size
    and @sellers[number].next_to_check == before.sellers[number].next_to_check
    and (every other in 0..@sellers.size {
      other == number or @sellers[other] == before.sellers[other]
    })
    and every rank in 0..@numbers.size {
      @numbers[rank] == number
        or (@entries[rank] == before.entries[rank]
          and @offers.holds(rank) == before.offers.holds(rank)
          and @due_offers.holds(rank) == before.due_offers.holds(rank))
    }
}

spec fn Schedule.has_only_offered(self, before: Schedule, number: Int) -> Bool {
  @has_only_changed(before, number)
    and @filled == before.filled
    and @due_count == before.due_count
    and @sellers[number].left == before.sellers[number].left
    and (@sellers[number].left == 0 or @offers.holds(@sellers[number].offered))
    and (every rank in 0..@numbers.size {
      @is_placed(rank) == before.is_placed(rank)
        and (not @is_placed(rank) or @entries[rank] == before.entries[rank])
    })
    and (if before.offers_only_due() { @offers_only_due() })
    and (if before.is_in_round() { @is_in_round() })
}

spec fn Schedule.has_only_placed(self, before: Schedule, number: Int) -> Bool {
  @has_only_changed(before, number)
    and @filled == before.filled + 1
    and before.offers.holds(before.sellers[number].offered)
    and @is_placed(@sellers[number].offered)
    and @entries[@sellers[number].offered] == before.filled
    and @sellers[number].offered == before.sellers[number].offered
    and @sellers[number].next == before.sellers[number].next
    and @sellers[number].left == before.sellers[number].left - 1
    and @sellers[number].last_round == @rounds_left
    and @sellers == before.sellers.with_item_at(number, @sellers[number])
    and every rank in 0..@entries.size {
      rank == @sellers[number].offered
        or (@entries[rank] == before.entries[rank]
          and @offers.holds(rank) == before.offers.holds(rank))
    }
}

// For each seller that's listed, the list that it's in, and its place there counted from the end.
spec data Lists { buckets: List<Int> = [], depths: List<Int> = [], sizes: List<Int> }

spec fn Lists.size_of(self, bucket: Int) -> Int {
  if 0 <= bucket < @sizes.size { @sizes[bucket] } else { 0 }
}

// Puts a new seller, or the one that's first in another list, at the front of this one.
spec fn Lists.with_front(self, bucket: Int, number: Int) -> Lists {
  require 0 <= bucket < @sizes.size, 0 <= number <= @buckets.size == @depths.size
  require number == @buckets.size or 0 <= @buckets[number] < @sizes.size

  depth = @sizes[bucket] + 1
  sizes = @sizes.with_item_at(bucket, depth)
  if number == @buckets.size {
    return Lists { buckets: @buckets + [bucket], depths: @depths + [depth], sizes }
  }

  Lists {
    buckets: @buckets.with_item_at(number, bucket),
    depths: @depths.with_item_at(number, depth),
    sizes: sizes.with_item_at(@buckets[number], @depths[number] - 1),
  }
}

spec fn Lists.leads_to(self, link: Int, bucket: Int, depth: Int) -> Bool {
  if depth == 0 { return link == nobody }
  0 <= link < @buckets.size == @depths.size and @buckets[link] == bucket and @depths[link] == depth
}

// The links agree with `lists`, and so do the heads of the lists before `end`.
spec fn Schedule.are_listed(self, end: Int) -> Bool {
  @lists.buckets.size == @lists.depths.size <= @sellers.size
    and end <= @lists.sizes.size
    and @rounds_left < @lists.sizes.size
    and (every number in 0..@lists.buckets.size {
      (bucket, depth) = (@lists.buckets[number], @lists.depths[number])
      0 <= bucket < @to_check.size
        and 1 <= depth <= @lists.size_of(bucket)
        and @lists.leads_to(@sellers[number].next_to_check, bucket, depth - 1)
        and every other in 0..number {
          @lists.buckets[other] != bucket or @lists.depths[other] != depth
        }
    })
    and every bucket in 0..end {
      if bucket < @to_check.size {
        @lists.leads_to(@to_check[bucket], bucket, @lists.size_of(bucket))
      } else {
        @lists.size_of(bucket) == 0
      }
    }
}

// How many due sellers have been moved on from this round's list.
spec fn found_due(sellers: [Seller], buckets: [Int], rounds: Int) -> Int {
  count = min(sellers.size, buckets.size)
  if count == 0 { return 0 }
  found_due(sellers[..count - 1], buckets, rounds)
    + Int(sellers[count - 1].left >= rounds and buckets[count - 1] < rounds)
}

proof fn one_more_found(sellers: [Seller], before: [Int], after: [Int], rounds: Int, number: Int) {
  require sellers.size <= before.size == after.size, 0 <= number < before.size
  require before[number] == rounds, after[number] < rounds
  require every other in 0..before.size { other == number or after[other] == before[other] }

  claim found_due(sellers, after, rounds)
    == found_due(sellers, before, rounds)
      + Int(number < sellers.size and sellers[number].left >= rounds)

  if sellers.size > 0 {
    one_more_found(sellers[..sellers.size - 1], before, after, rounds, number)
  }
}

proof fn all_are_found(sellers: [Seller], buckets: [Int], rounds: Int) {
  require sellers.size <= buckets.size, every seller in sellers { seller.last_round > rounds }

  claim 0 <= found_due(sellers, buckets, rounds) <= sellers.size
  claim if every bucket in buckets { bucket < rounds } {
    found_due(sellers, buckets, rounds) == due_in(sellers, rounds)
  }

  claim if every number in 0..sellers.size {
    min(sellers[number].left, rounds) <= buckets[number]
  } {
    found_due(sellers, buckets, rounds) == 0
  }

  if sellers.size > 0 { all_are_found(sellers[..sellers.size - 1], buckets, rounds) }
}

// Between rounds, the due sellers are those with an item that the later rounds can't use.
proof fn due_sellers_add_supply(sellers: [Seller], rounds: Int) {
  require every seller in sellers { seller.last_round > rounds }

  spec counts = sellers.map(seller => Int(seller.left))
  claim supply.of(counts, rounds) == supply.of(counts, rounds - 1) + due_in(sellers, rounds)

  if sellers.size > 0 { due_sellers_add_supply(sellers[..sellers.size - 1], rounds) }
}

proof fn supply_is_bounded(sellers: [Seller], rounds: Int) {
  require rounds >= 0

  spec items = supply.of(sellers.map(seller => Int(seller.left)), rounds)
  claim items <= sellers.count(seller => seller.left >= 1) * rounds
  claim 0 <= items <= sellers.sum(seller => seller.left)

  if sellers.size > 0 { supply_is_bounded(sellers[..sellers.size - 1], rounds) }
}

// No more sellers pass a test than a list that has them all is long.
proof fn listed_count(sellers: [Seller], listed: [u32], passes: fn(Seller) -> Bool) {
  require sellers.size <= max_items
  require every number in 0..sellers.size { not passes(sellers[number]) or listed.has(u32(number)) }

  claim sellers.count(passes) <= listed.size

  if sellers.size > 0 {
    spec last = sellers.size - 1
    if passes(sellers[last]) and listed.find(u32(last)) is some(at) {
      listed_count(sellers[..last], listed.without(at), passes)
    } else {
      listed_count(sellers[..last], listed, passes)
    }
  }
}

proof fn offering_ends_rest(before: Schedule, after: Schedule, resting: [u32], slot: Int) {
  require 0 <= slot < resting.size == before.distance, before.sellers.size <= max_items
  require before.rests_are(resting, slot), after.has_only_offered(before, resting[slot])
  require before.is_sound()

  claim after.rests_are(resting.with_item_at(slot, nobody), slot)
}

proof fn placing_starts_rest(
  before: Schedule,
  after: Schedule,
  others: [u32],
  resting: [u32],
  slot: Int,
) {
  require 0 <= slot < resting.size == others.size, others[slot] == nobody, before.is_sound()
  require resting == others.with_item_at(slot, resting[slot])
  require before.rests_are(others, slot), after.has_only_placed(before, resting[slot])

  claim after.rests_are(resting, slot - 1)
}

// Only `slot` due sellers can be resting, so if there are more, one has rested. And the sellers in
// the other slots haven't enough items to reach the goal.
proof fn someone_has_rested(schedule: Schedule, resting: [u32], slot: Int) {
  spec (sellers, rounds) = (schedule.sellers, schedule.rounds_left)

  require 0 <= slot < resting.size, sellers.size <= max_items, schedule.is_in_round()
  require schedule.goal - schedule.filled == (rounds - 1) * resting.size + slot + 1
  require schedule.rests_are(resting, slot), resting[slot] == nobody
  require resting.size == schedule.distance

  claim schedule.has_offer(slot), schedule.offers_all_rested()

  if not schedule.has_offer(slot) {
    listed_count(
      sellers,
      resting[..slot],
      seller => seller.left >= rounds and seller.last_round > rounds,
    )
    listed_count(sellers, resting[..slot] + resting[slot + 1..], seller => seller.left >= 1)
    supply_is_bounded(sellers, rounds - 1)
    prove sellers.count(seller => seller.left >= 1) * (rounds - 1) <= resting.size * (rounds - 1)
  }
}
