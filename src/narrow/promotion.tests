import ../models/model
import ../queues { Queues }
import ./lanes as picking
import ./runs { Runs }

fn verdict_for(sellers: [u8], distance: SmallDistance, budget: Size = 1000) -> Verdict {
  var feed = Runs<u8>.with_room(sellers.size)
  var lanes = Lanes<u8, 8>.new(distance, sellers[0], proof_only(feed.cut()))
  feed.read(sellers, picking.longest_run(distance), seller => seller)
  lanes.advance(feed.sellers, edit feed.runs, () => {})
  finish(lanes, edit feed, sellers.size, budget)
}

test "a crowded seller is promoted at the last moment" {
  expect verdict_for("bcdeaaa", 2) == :fits(Tail { first_run: 0, positions: [0, 1, 3, 5, 2, 4, 6] })
}

test "the feed above the missed round isn't looked at again" {
  expect verdict_for("bcdefghijkaa", 2)
    == :fits(Tail { first_run: 6, positions: [6, 7, 8, 10, 9, 11] })
}

test "the passes share one budget, which a feed with no promotions doesn't need" {
  expect verdict_for("aabcde", 3, 0) is :fits(_)

  // a is promoted first, and then b.
  expect verdict_for("cdefghijbbbaaaa", 4, 19) is :over_budget
  expect verdict_for("cdefghijbbbaaaa", 4, 20) is :fits(_)
}

test "every small feed gets the best order that a search can find, or else its counts" {
  for feed in model.all_feeds(each(2..=8)) {
    crowding = Crowding.of(Queues.of(feed, seller => seller)) else panic("the feed has items")
    for distance in 2..=feed.size {
      if crowding.widest_distance(distance) < distance {
        expect verdict_for(feed, distance) == :too_crowded(crowding)
        continue
      }

      order = model.best_order(feed, distance) else panic("the counts allow it")
      expect verdict_for(feed, distance) is :fits(tail)
        and model.positions_in(order).ends_with(tail.positions)
    }
  }
}
