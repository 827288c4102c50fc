fn Queues.ranks_in(self, queue: Queue) -> List<Int> {
  var ranks = List<Int>(), rank = queue.first
  while rank != end_of_queue {
    ranks.push(rank)
    rank = @links[rank]
  }

  ranks
}

test "each seller has one queue, with all its items in ranked order" (feed: List<u8>) {
  queues = Queues.of(feed, seller => seller)
  expect queues.sellers.map(queue => feed[queue.first]).sorted() == Set.of(feed).keys().sorted()
  for queue in queues.sellers {
    ranks = List.filled_by(feed.size, rank => rank).filter(rank => feed[rank] == feed[queue.first])
    expect queues.ranks_in(queue) == ranks
    expect queue.size == ranks.size
  }
}

fn closest_in(feed: Str) -> Int? { Queues.of(feed.bytes, seller => seller).closest }

test closest_in {
  ""       => none
  "abc"    => none
  "aa"     => 1
  "abca"   => 3
  "abcbda" => 2
}
