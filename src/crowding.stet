// How much spacing the sellers' counts allow. Only the sellers with the most items matter.

import ./queues { Queue, Queues }
import ./proofs/counting { is_crowd }
import ./proofs/rules {
  count_from, is_most_crowded, is_out_of_reach, is_out_of_reach_below_best, is_spaced, left_from,
}

pub data Crowding {
  item_count: u32,
  // The longest queue. Of several, it's the one whose first item ranks best.
  longest: Queue,
  // How many queues are that long.
  tied: u32,
}

// Whether it's true of a feed with these sellers.
pub spec fn Crowding.describes(self, sellers: [Int]) -> Bool {
  @item_count == sellers.size
    and is_most_crowded(sellers, @longest.first, @longest.size)
    and @tied >= 1
    and @longest.size >= 1
    and any crowd: Crowd { crowd.has(sellers, @tied, @longest.size) }
}

pub spec data Crowd { members: List<Int> }

// It has all the sellers with `most` items, and there are `count` of them.
pub spec fn Crowd.has(self, sellers: [Int], count: Int, most: Int) -> Bool {
  @members.size == count and is_crowd(sellers, @members, most) and every rank in 0..sellers.size {
    count_from(sellers, sellers[rank], 0) != most or @members.has(sellers[rank])
  }
}

pub spec fn Crowding.sums_up(self, queues: Queues) -> Bool {
  @item_count == queues.links.size
    and @tied == queues.sellers.count(queue => queue.size == @longest.size)
    and every queue in queues.sellers { queue.size <= @longest.size }
}

// Returns none for an empty feed.
internal fn Crowding.of(queues: Queues) -> Crowding? {
  proved require queues.is_threaded()

  claim if result is some(crowding) {
    crowding.describes(queues.numbers) and crowding.sums_up(queues)
  } else {
    queues.links.size == 0
  }

  longest = try queues.sellers.min_by(queue => (-Int(queue.size), queue.first))
  tied = queues.sellers.count(queue => queue.size == longest.size)
  spec crowd = Crowd { members: tied_numbers(queues.sellers, longest.size, queues.sellers.size) }
  prove crowd.has(queues.numbers, tied, longest.size)
  Crowding { item_count: u32(queues.links.size), longest, tied: u32(tied) }
}

// The wanted distance if any order of the feed meets it, and otherwise the widest one that an order
// meets with the best item first.
pub fn Crowding.widest_distance(self, wanted: Int) -> Int {
  require wanted >= 1, @longest.size >= 1
  require Int(@longest.size) - 1 + @tied + @longest.start_below_best() <= @item_count

  claim 1 <= result <= wanted and @has_room(result) and (result == wanted) == @has_room(wanted)
  claim result == wanted or (@has_room_below_best(result) and not @has_room_below_best(result + 1))

  (gaps, room) = (Int(@longest.size) - 1, Int(@item_count) - @tied)
  if gaps == 0 or room / gaps >= wanted { return wanted }

  // Unless the best item is in a longest queue, those have to start below it. With that position to
  // spare, none of them is promoted to the top.
  (room - @longest.start_below_best()) / gaps
}

// No longest queue can end before position (size - 1) * distance, and each needs a position of its
// own to end at.
pub spec fn Crowding.has_room(self, distance: Int) -> Bool {
  (@longest.size - 1) * distance + @tied <= @item_count
}

// The same with the best item first. This shares start_below_best with the code, but limits_of
// checks it against the rules' own words, which don't use it.
pub spec fn Crowding.has_room_below_best(self, distance: Int) -> Bool {
  @longest.start_below_best() + (@longest.size - 1) * distance + @tied <= @item_count
}

// What the counts say about any order of the feed.
pub proof fn limits_of(crowding: Crowding, sellers: [Int], distance: Int) {
  require crowding.describes(sellers), distance >= 1

  spec most = Int(crowding.longest.size)
  claim crowding.has_room_below_best(1)
  claim crowding.has_room_below_best(2) or crowding.item_count < 2 * most
  claim crowding.has_room_below_best(distance) or is_out_of_reach_below_best(sellers, distance)
  claim crowding.has_room(distance)
    or (is_out_of_reach(sellers, distance) and not is_spaced(sellers, distance))

  spec start = crowding.longest.start_below_best()
  prove every crowd: Crowd {
    if crowd.has(sellers, crowding.tied, most) {
      start + crowding.tied * most <= sellers.size
        and (crowding.has_room_below_best(distance)
          or is_out_of_reach_below_best(sellers, distance))
        and (crowding.has_room(distance)
          or (is_out_of_reach(sellers, distance) and not is_spaced(sellers, distance)))
    }
  } by {
    counting.crowd_fits(sellers, crowd.members, most)
    if not crowding.has_room(distance) {
      counting.crowd_rules_out(sellers, crowd.members, most, distance)
    }

    if not crowding.has_room_below_best(distance) {
      counting.crowd_rules_out_below_best(sellers, crowd.members, most, distance)
    }
  }
}

pub proof fn single_items_are_spaced(crowding: Crowding, sellers: [Int], distance: Int) {
  require crowding.describes(sellers)

  claim crowding.longest.size >= 2 or is_spaced(sellers, distance)
}

// The first `count` queues' numbers, but only for those that have `most` items.
spec fn tied_numbers(sellers: [Queue], most: Int, count: Int) -> [Int] {
  require 0 <= count <= sellers.size

  claim result.size == sellers[..count].count(queue => queue.size == most)
  claim every later in 0..result.size {
    0 <= result[later] < count
      and sellers[result[later]].size == most
      and every earlier in 0..later { result[earlier] < result[later] }
  }

  claim every number in 0..count { sellers[number].size != most or result.has(number) }

  if count == 0 { return [] }
  above = tied_numbers(sellers, most, count - 1)
  if sellers[count - 1].size == most { above + [count - 1] } else { above }
}
