// How much spacing the sellers' counts allow. Only the sellers with the most items matter.

import ./queues { Queue, Queues }

pub data Crowding {
  item_count: u32,
  // The longest queue. Of several, it's the one whose first item ranks best.
  longest: Queue,
  // How many queues are that long.
  tied: u32,
}

// Returns none for an empty feed.
pub fn Crowding.of(queues: Queues) -> Crowding? {
  longest = try queues.sellers.min_by(queue => (-Int(queue.size), queue.first))
  tied = queues.sellers.count(queue => queue.size == longest.size)
  Crowding { item_count: u32(queues.links.size), longest, tied: u32(tied) }
}

// The widest distance, up to the wanted one, that some order of the feed meets.
pub fn Crowding.widest_distance(self, wanted: Int) -> Int {
  require wanted >= 1, @longest.size >= 1, Int(@longest.size) - 1 + @tied <= @item_count

  claim 1 <= result <= wanted and @has_room(result)
  claim every wider in result + 1..=wanted { not @has_room(wider) }

  gaps = Int(@longest.size) - 1
  if gaps == 0 { wanted } else { min(wanted, (Int(@item_count) - @tied) / gaps) }
}

// No longest queue can end before position (size - 1) * distance, and each needs a position of its
// own to end at.
pub spec fn Crowding.has_room(self, distance: Int) -> Bool {
  (@longest.size - 1) * distance + @tied <= @item_count
}
