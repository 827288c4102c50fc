// The queues of the lanes' owners, threaded through one array. Its first entries are their heads.

import ./runs { Lane, max_narrow_items, max_lanes }

pub type Waiting {
  links: List<Link>,
  // The last link in each queue, which is its head if it's empty.
  tails: [u32; max_lanes],
  // A bit for each lane whose queue isn't empty.
  lanes: u64 = 0,
  // A list of the links that can be used again.
  spare: u32 = no_link,
  // For proofs: the runs in each queue, and the links that hold them.
  pub readonly queues: ProofOnly<List<List<Int>>>,
  chains: ProofOnly<Chains>,
}
  claim @queues.size == max_lanes and @chains.are_in(@links) and @lanes < 1 << max_lanes
  claim @links.size == max_lanes + @queues.sum(queue => queue.size) + @chains.links[spares].size
  claim @links.size <= max_lanes + max_narrow_items and @spare == @chains.link(spares, 0)
  claim every lane in 0..max_lanes {
    size = @queues[lane].size
    @chains.links[lane].size == size
      and @links[lane].next == @chains.link(lane, 0)
      and @tails[lane] == (if size == 0 { lane } else { @chains.link(lane, size - 1) })
      and has_bit(@lanes, lane) == (size > 0)
      and every at in 0..size { @links[@chains.links[lane][at]].run == @queues[lane][at] }
  }

type Link { run: u32 = 0, next: u32 = no_link }

// No link leads to a head.
const no_link: u32 = 0

// It has enough spare links that most small feeds never add one.
const nobody_waiting = Waiting.with_links(64)

pub inline fn Waiting.new() -> Waiting {
  claim result.is_empty()

  nobody_waiting
}

pub spec fn Waiting.is_empty(self) -> Bool {
  every queue in @queues { queue.size == 0 }
}

pub spec fn Waiting.count(self) -> Int { @queues.sum(queue => queue.size) }

fn Waiting.with_links(count: u8) -> Waiting {
  claim result.is_empty()

  var tails = [u32(0); max_lanes]
  for lane in 0..max_lanes { tails[lane] = u32(lane) }
  var waiting = Waiting {
    links: List.filled(max_lanes, Link {}),
    tails,
    queues: proof_only(range_list(0, max_lanes).map(_ => List<Int>())),
    chains: proof_only(Chains.new()),
  }

  while waiting.links.size < count {
    decreases count - waiting.links.size

    waiting.add_spare()
  }

  waiting
}

fn Waiting.add_spare(edit self) {
  proved require @links.size < max_lanes + max_narrow_items

  claim @queues == old @queues, @links.size == old @links.size + 1, @spare != no_link

  @links.push(Link { next: @spare })
  @spare = u32(@links.size - 1)
  @chains = proof_only(@chains.with_new_spare())
}

pub fn Waiting.has_any(self, lane: Lane) -> Bool {
  claim result == (@queues[lane].size > 0)

  ((@lanes >> lane) & 1) == 1
}

pub fn Waiting.first_lane(self) -> Lane? {
  claim if result is some(lane) { @queues[lane].size > 0 } else { @is_empty() }

  Lane.of(@lanes.trailing_zeros())
}

internal inline fn Waiting.push(edit self, lane: Lane, run: Size) {
  proved require @count() <= run < max_narrow_items

  claim @queues == (old @queues).with_item_at(lane, (old @queues)[lane] + [run])

  if @spare == no_link { @add_spare() }

  link = @spare
  @spare = replace(edit @links[link], Link { run: u32(run) }).next
  @links[@tails[lane]].next = link
  @tails[lane] = link
  @lanes |= u64(1) << lane
  @queues = proof_only(@queues.with_item_at(lane, @queues[lane] + [run]))
  @chains = proof_only(@chains.with_spare_used(lane))
}

internal inline fn Waiting.pop(edit self, lane: Lane) -> Size {
  proved require @queues[lane].size > 0

  claim result == (old @queues)[lane][0]
  claim @queues == (old @queues).with_item_at(lane, (old @queues)[lane][1..])

  link = @links[lane].next
  Link { run, next } = @links[link]
  @links[lane].next = next
  @links[link].next = replace(edit @spare, link)

  // Whether that emptied the queue can't be predicted, so this doesn't branch on it.
  @tails[lane] = max(@tails[lane] * u32(Int(next != no_link)), u32(lane))
  @lanes ^= u64(Int(next == no_link)) << lane
  @queues = proof_only(@queues.with_item_at(lane, @queues[lane][1..]))
  @chains = proof_only(@chains.with_first_freed(lane))
  run
}

// The links of each lane's queue in order, and then the spare ones. Each link knows its chain, and
// has a ticket that counts up from the chain's first, so no link can be in two places.
spec data Chains { links: List<List<Int>>, firsts: List<Int>, homes: List<Int>, tickets: List<Int> }

const spares = max_lanes

spec fn Chains.new() -> Chains {
  (heads, chains) = (range_list(0, max_lanes), range_list(0, spares + 1))
  Chains { links: chains.map(_ => List<Int>()), firsts: chains, homes: heads, tickets: heads }
}

spec fn Chains.link(self, chain: Int, at: Int) -> Int {
  if 0 <= chain < @links.size and 0 <= at < @links[chain].size {
    @links[chain][at]
  } else {
    no_link
  }
}

spec fn Chains.has_shape(self) -> Bool {
  @links.size == spares + 1 and @firsts.size == spares + 1 and @homes.size == @tickets.size
}

spec fn Chains.are_in(self, links: [Link]) -> Bool {
  @has_shape() and @homes.size == links.size >= max_lanes and every chain in 0..=spares {
    every at in 0..@links[chain].size {
      link = @links[chain][at]
      max_lanes <= link < links.size
        and links[link].next == @link(chain, at + 1)
        and @homes[link] == chain
        and @tickets[link] == @firsts[chain] + at
    }
  }
}

spec fn Chains.with_new_spare(self) -> Chains {
  require @has_shape()

  Chains {
    links: @links.with_item_at(spares, [@homes.size] + @links[spares]),
    firsts: @firsts.with_item_at(spares, @firsts[spares] - 1),
    homes: @homes + [spares],
    tickets: @tickets + [@firsts[spares] - 1],
  }
}

spec fn Chains.with_spare_used(self, lane: Int) -> Chains {
  require @has_shape(),
    0 <= lane < max_lanes,
    @links[spares].size > 0,
    0 <= @links[spares][0] < @homes.size

  link = @links[spares][0]
  Chains {
    links: @links
      .with_item_at(spares, @links[spares][1..])
      .with_item_at(lane, @links[lane] + [link]),
    firsts: @firsts.with_item_at(spares, @firsts[spares] + 1),
    homes: @homes.with_item_at(link, lane),
    tickets: @tickets.with_item_at(link, @firsts[lane] + @links[lane].size),
  }
}

spec fn Chains.with_first_freed(self, lane: Int) -> Chains {
  require @has_shape(),
    0 <= lane < max_lanes,
    @links[lane].size > 0,
    0 <= @links[lane][0] < @homes.size

  link = @links[lane][0]
  Chains {
    links: @links
      .with_item_at(lane, @links[lane][1..])
      .with_item_at(spares, [link] + @links[spares]),
    firsts: @firsts.with_item_at(lane, @firsts[lane] + 1).with_item_at(spares, @firsts[spares] - 1),
    homes: @homes.with_item_at(link, spares),
    tickets: @tickets.with_item_at(link, @firsts[spares] - 1),
  }
}
