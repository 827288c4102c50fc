import ./queues { Queues }

fn aim_for(feed: Str, wanted: Int, fallback: Fallback) -> Aim {
  queues = Queues.of(feed.bytes, seller => seller)
  crowding = Crowding.of(queues) else panic("the feed has items")
  fallback.aim(crowding, wanted, proof_only(queues.numbers))
}

test aim_for {
  "aaa", 1, :widest       => :throughout(1)
  "abcdefzzz", 4, :widest => :throughout(4)
  "abcdefzzz", 4, :top(2) => :throughout(4)
  "abcdefzzz", 5, :widest => :throughout(3)
  "abcdefzzz", 5, :top(2) => :top(2)
  "abzzz", 3, :widest     => :alternating
  "zabzz", 3, :widest     => :throughout(2)
}
