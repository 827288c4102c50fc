import ../crowding { Crowding }
import ../models/model
import ../models/top_model

fn positions_for(feed: [u8], distance: Int) -> List<u32> {
  require counts_allow(feed, distance)

  place(Queues.of(feed, seller => seller), distance, feed.size).positions
}

// The schedule's real caller is proved to meet this.
fn counts_allow(feed: [u8], distance: Int) -> Bool {
  crowding = Crowding.of(Queues.of(feed, seller => seller)) else return false
  crowding.widest_distance(distance) == distance
}

test "an item waits only until its seller has rested" {
  expect positions_for("aabcde", 3) == [0, 3, 1, 2, 4, 5]
}

test "a crowded seller is promoted at the last moment" {
  expect positions_for("bcdeaaa", 2) == [0, 1, 3, 5, 2, 4, 6]
}

test "every small feed gets the best order that a search can find" {
  for feed in model.all_feeds(each(1..=8)) {
    for distance in 1..=feed.size {
      order = model.best_order(feed, distance) else break
      expect positions_for(feed, distance) == model.positions_in(order)
    }
  }
}

test "past the goal, the spacing lasts while it can, and then the sellers take turns" {
  expect place(Queues.of("abyyyzzz".bytes, seller => seller), 4, 0)
    == Placement { positions: [0, 1, 2, 4, 6, 3, 5, 7], spaced_top: 4, achieved: 2 }
}

test "every small feed that can't meet the distance gets the best order for each goal" {
  for feed in model.all_feeds(each(1..=7)) {
    for distance in 1..=feed.size {
      longest = top_model.longest_top(feed, distance, [])
      if longest == feed.size { continue }

      for goal in 0..=longest {
        placement = place(Queues.of(feed, seller => seller), distance, goal)
        expect placement.positions == model.positions_in(top_model.best_order(feed, distance, goal))
      }
    }
  }
}
