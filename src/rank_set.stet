// A set of ranks that finds its best one quickly. It does a heap's job with a tree of bits that
// branches 64 ways, so a call's cost doesn't grow with the number of sellers.

pub type RankSet {
  // One bit for each rank.
  words: List<u64>,
  // Each summary has a bit for each word of the level below, and the last summary is a single word.
  // The bit is set if that word isn't zero. An emptied one of `words` keeps its bit until `best`
  // comes to it, since it's often refilled before then.
  summaries: List<List<u64>>,
  // All of `words` before this one are zero.
  front: Size,
}

// An empty set for the ranks below size.
pub fn RankSet.new(size: Size) -> RankSet {
  var width = size / 64 + 1
  var set = RankSet { words: List.filled(width, u64(0)), summaries: [], front: 0 }
  loop {
    width = width.ceil_div(64)
    set.summaries.push(List.filled(width, u64(0)))
    if width == 1 { return set }
  }
}

pub fn RankSet.has(self, rank: u32) -> Bool { (@words[rank / 64] & bit(rank)) != 0 }

pub inline fn RankSet.add(edit self, rank: u32) {
  index = Int(rank / 64)
  if @words[index] == 0 { @mark_word(index) }
  @words[index] |= bit(rank)
  @front = min(@front, index)
}

pub fn RankSet.remove(edit self, rank: u32) { @words[rank / 64] &= ~bit(rank) }

// The best rank is the lowest number.
pub inline fn RankSet.best(edit self) -> u32? {
  while @words[@front] == 0 {
    @unmark_word(@front)
    @front = try @first_marked_word()
  }

  u32(@front * 64 + @words[@front].trailing_zeros())
}

fn RankSet.mark_word(edit self, word: Size) {
  var index = word
  for edit summary in @summaries {
    was_marked_above = summary[index / 64] != 0
    summary[index / 64] |= bit(index)
    if was_marked_above { return }
    index /= 64
  }
}

fn RankSet.unmark_word(edit self, word: Size) {
  var index = word
  for edit summary in @summaries {
    summary[index / 64] &= ~bit(index)
    if summary[index / 64] != 0 { return }
    index /= 64
  }
}

fn RankSet.first_marked_word(self) -> Size? {
  var index = 0
  for summary in reverse @summaries {
    if summary[index] == 0 { return none }
    index = index * 64 + summary[index].trailing_zeros()
  }

  index
}

fn bit(index: Size) -> u64 { u64(1) << (index % 64) }
