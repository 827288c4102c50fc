import ./crowding { Crowding }
import ./model

fn positions_for(feed: [u8], distance: Int) -> List<u32> {
  require counts_allow(feed, distance)

  positions(Queues.of(feed, seller => seller), distance)
}

// The schedule's real caller is proved to meet this.
fn counts_allow(feed: [u8], distance: Int) -> Bool {
  crowding = Crowding.of(Queues.of(feed, seller => seller)) else return false
  crowding.widest_distance(distance) == distance
}

test "an item waits only until its seller has rested" {
  expect positions_for("aabcde", 3) == [0, 3, 1, 2, 4, 5]
}

test "a crowded seller is promoted at the last moment" {
  expect positions_for("bcdeaaa", 2) == [0, 1, 3, 5, 2, 4, 6]
}

test "every small feed gets the best order that a search can find" {
  for feed in model.all_feeds(each(1..=8)) {
    for distance in 1..=feed.size {
      order = model.best_order(feed, distance) else break
      expect positions_for(feed, distance) == model.positions_in(order)
    }
  }
}
