import ./model

fn positions_for(feed: [u8], distance: Int) -> List<u32> {
  positions(Queues.of(feed, seller => seller), distance)
}

test "an item waits only until its seller has rested" {
  expect positions_for("aabcde", 3) == [0, 3, 1, 2, 4, 5]
}

test "a crowded seller is promoted at the last moment" {
  expect positions_for("bcdeaaa", 2) == [0, 1, 3, 5, 2, 4, 6]
}

test "every small feed gets the best order that a search can find" {
  for feed in model.all_feeds(each(1..=8)) {
    for distance in 1..=feed.size {
      order = model.best_order(feed, distance) else break
      expect positions_for(feed, distance) == model.positions_in(order)
    }
  }
}
