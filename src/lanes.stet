// Picks the best run allowed for each position, at a distance that's small, with no promotions.
//
// A seller has rested exactly when its lane comes around again, so a run keeps to one lane, and
// only the last seller in each lane, its *owner*, can be resting. Each run in the ranking is
// compared with those few owners, and joins its seller's queue if it has to wait. No other seller
// needs a queue, so nothing is hashed or counted.

import ./runs { Lane, Run, RunSize, max_lanes, max_run_size }

pub type Width = Int where 2 <= it <= max_lanes

// For each lane, the position that its next item takes.
pub type Fronts = [Int; max_lanes]

// The longest run whose end still fits in `openings`.
pub fn longest_run(distance: Width) -> RunSize { min(63 / distance, max_run_size) }

pub type Lanes<K> {
  pub readonly distance: Width,
  // A lane that hasn't been used yet repeats the owner of lane 0, which is found first.
  pub readonly owners: [K; max_lanes],
  // The first position that has no item.
  position: Int,
  // A bit for each open lane, which says how far below `position` its current run ends.
  openings: u64,
  // The first run that's neither placed nor queued.
  unseen: Size,
  waiting: Waiting,
}

pub fn Lanes.new<K: Copy>(distance: Width, take first_seller: K) -> Lanes<K> {
  owners = [first_seller; max_lanes]
  openings = (u64(1) << distance) - 1
  Lanes { distance, owners, position: 0, openings, unseen: 0, waiting: Waiting.new() }
}

// Goes on from another position and run. Only the lanes of the next `open_count` positions take
// new sellers, and the others are kept for their owners.
pub fn Lanes.restart(edit self, position: Int, run: Size, open_count: Int) {
  require 1 <= open_count <= @distance

  (@position, @unseen, @openings) = (position, run, (u64(1) << open_count) - 1)
}

pub fn Lanes.set_owner(edit self, lane: Lane, take seller: K) { @owners[lane] = seller }

pub inline fn Lanes.owned_by<K: Equal>(self, seller: K) -> Lane? {
  for lane in 0..8 {
    if @owners[lane] == seller and lane < @distance { return lane }
  }

  for lane in 8..@distance {
    if @owners[lane] == seller { return lane }
  }

  none
}

// Gives runs their lanes, until a position needs a run that hasn't been read yet.
pub inline fn Lanes.advance<K: Equal + Copy>(
  edit self,
  sellers: [K],
  edit runs: [Run],
  on_each_run: fn(),
) {
  require sellers.size == runs.size
  from sellers

  distance = @distance
  reciprocal = u64.max_value() / u64(distance) + 1
  var position = @position, openings = @openings, unseen = @unseen
  loop {
    on_each_run()
    lane = Int((reciprocal *% u64.wrap(position)).mul_high(u64(distance)) % max_lanes)

    // Whatever is queued ranks above all that's unseen.
    var best = unseen
    if @waiting.has_any(lane) {
      best = @waiting.pop(lane)
    } else {
      if unseen >= runs.size { break }
      unseen += 1
      if runs[best].size() == 0 { continue }
      if @owned_by(sellers[best]) is some(owned) {
        @waiting.push(owned, best)
        continue
      }

      @owners[lane] = sellers[best]
    }

    size = runs[best].size()
    runs[best] = Run(size, lane)
    openings ^= (u64(1) << (size * distance)) | 1
    step = openings.trailing_zeros()
    openings >>= step
    position += step
  }

  (@position, @openings, @unseen) = (position, openings, unseen)
}

// Once every run has been seen, this leaves each queue in its owner's lane, even past the bottom of
// the feed. It moves each lane's front from where it started to where it ends.
pub fn Lanes.finish(edit self, edit runs: [Run], edit fronts: Fronts) {
  while @openings != 0 {
    position = @position + @openings.trailing_zeros()
    fronts[position % @distance] = position
    @openings &= @openings - 1
  }

  while @waiting.first_lane() is some(lane) {
    run = @waiting.pop(lane)
    runs[run] = Run(runs[run].size(), lane)
    fronts[lane] += runs[run].size() * @distance
  }
}

// The owners' queues, threaded through one array. Its first entries are the queues' heads.
type Waiting {
  links: List<Link>,
  // The last link in each queue, which is its head if it's empty.
  tails: [u32; max_lanes],
  // A bit for each lane whose queue isn't empty.
  lanes: u64 = 0,
  // A list of the links that can be used again.
  spare: u32 = no_link,
}

type Link { run: u32 = 0, next: u32 = no_link }

// No link leads to a head.
const no_link: u32 = 0

fn Waiting.new() -> Waiting {
  var waiting = Waiting { links: [], tails: [0; max_lanes] }
  waiting.links.reserve(4 * max_lanes)
  waiting.links.grow_by(max_lanes, Link {})
  for lane in 0..max_lanes { waiting.tails[lane] = u32(lane) }
  waiting
}

fn Waiting.has_any(self, lane: Lane) -> Bool { ((@lanes >> lane) & 1) == 1 }

fn Waiting.first_lane(self) -> Lane? { Lane.of(@lanes.trailing_zeros()) }

inline fn Waiting.push(edit self, lane: Lane, run: Size) {
  if @spare == no_link {
    @spare = u32(@links.size)
    @links.push(Link {})
  }

  link = @spare
  @spare = replace(edit @links[link], Link { run: u32(run) }).next
  @links[@tails[lane]].next = link
  @tails[lane] = link
  @lanes |= u64(1) << lane
}

inline fn Waiting.pop(edit self, lane: Lane) -> Size {
  link = @links[lane].next
  Link { run, next } = @links[link]
  @links[lane].next = next
  @links[link].next = replace(edit @spare, link)
  @tails[lane] = if next == no_link { u32(lane) } else { @tails[lane] }
  @lanes ^= u64(Int(next == no_link)) << lane
  run
}
