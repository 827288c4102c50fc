import ../models/model
import ../models/top_model
import ../queues { Queues }

test "the longest top is the one that a search finds" {
  for feed in model.all_feeds(each(0..=7)) {
    queues = Queues.of(feed, seller => seller)
    for distance in 1..=feed.size + 1 {
      longest = top_model.longest_top(feed, distance, [])
      for wanted in 0..=feed.size {
        expect longest_top(queues, distance, wanted) == min(wanted, longest)
      }
    }
  }
}
