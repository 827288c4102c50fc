import ./models/model

fn crowding_in(feed: [u8]) -> Crowding? { Crowding.of(Queues.of(feed, seller => seller)) }

expect crowding_in("") is none

test "of tied sellers, the best ranked is named" {
  expect crowding_in("cabba")
    == Crowding { item_count: 5, longest: Queue { first: 1, size: 2 }, tied: 2 }
}

test "a distance is allowed exactly when a search finds an order" {
  for feed in model.all_feeds(each(1..=7)) {
    crowding = crowding_in(feed) else panic("the feed has items")
    for distance in 1..=feed.size + 1 {
      is_possible = model.best_order(feed, distance) is not none
      expect (crowding.widest_distance(distance) == distance) == is_possible
    }
  }
}
