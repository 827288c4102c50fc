// A set of ranks that finds its best one quickly. It does a heap's job with a tree of bits that
// branches 64 ways, so a call's cost doesn't grow with the number of sellers.

pub type RankSet {
  // One bit for each rank.
  words: List<u64>,
  // Each summary has a bit for each word of the level below, and the last summary is a single word.
  // The bit is set if that word isn't zero. An emptied one of `words` keeps its bit until `best`
  // comes to it, since it's often refilled before then.
  summaries: List<List<u64>>,
  // None of `words` before this one has its bit.
  front: Size,
}
  claim @front < @words.size <= 1 << 26 and has_shape(@summaries, @words.size)
  claim is_summed_up(@summaries, 0, 0)
  claim every index in 0..64 * @summaries[0].size {
    if marks(@summaries[0], index) {
      @front <= index < @words.size
    } else {
      index >= @words.size or @words[index] == 0
    }
  }

// It can hold the ranks below this.
pub spec fn RankSet.room(self) -> Int { 64 * @words.size }

pub spec fn RankSet.holds(self, rank: Int) -> Bool {
  opaque

  marks(@words, rank)
}

// An empty set for the ranks below size.
internal fn RankSet.new(size: Size) -> RankSet {
  proved require size < 1 << 32

  claim result.room() >= size, every rank: u32 { not result.holds(rank) }

  var width = size / 64 + 1
  words = List.filled(width, u64(0))
  var summaries = List<List<u64>>()
  loop {
    decreases width

    width = width.ceil_div(64)
    summaries.push(List.filled(width, u64(0)))
    if width == 1 { return RankSet { words, summaries, front: 0 } }
  }
}

internal fn RankSet.has(self, rank: u32) -> Bool {
  proved require rank < @room()

  claim result == @holds(rank)

  (@words[rank / 64] & bit(rank)) != 0
}

internal inline fn RankSet.add(edit self, rank: u32) {
  proved require rank < @room()

  claim @room() == (old self).room()
  claim every other: u32 { @holds(other) == (other == rank or (old self).holds(other)) }

  index = Int(rank / 64)
  if @words[index] == 0 { mark(edit @summaries, index, proof_only(@words.size)) }
  @words[index] |= bit(rank)
  @front = min(@front, index)
}

internal fn RankSet.remove(edit self, rank: u32) {
  proved require rank < @room()

  claim @room() == (old self).room()
  claim every other: u32 { @holds(other) == (other != rank and (old self).holds(other)) }

  @words[rank / 64] &= ~bit(rank)
}

// The best rank is the lowest number.
pub inline fn RankSet.best(edit self) -> u32? {
  claim @room() == (old self).room(), every rank: u32 { @holds(rank) == (old self).holds(rank) }
  claim if result is some(best) { @holds(best) }
  claim every rank: u32 {
    if @holds(rank) { result is some(best) and best <= rank }
  }

  while @words[@front] == 0 {
    decreases @words.size - @front

    unmark(edit @summaries, @front, proof_only(@words.size))
    @front = try first_marked(@summaries, proof_only(@words.size))
  }

  u32(@front * 64 + @words[@front].trailing_zeros())
}

// In these, `width` is the number of words that the summaries are for.
fn mark(edit summaries: [List<u64>], word: Size, width: ProofOnly<Int>) {
  proved require has_shape(summaries, width), is_summed_up(summaries, 0, 0), word < width

  claim has_shape(summaries, width), is_summed_up(summaries, 0, 0)
  claim every other in 0..64 * summaries[0].size {
    marks(summaries[0], other) == (other == word or marks((old summaries)[0], other))
  }

  var index = word
  for level, edit summary in summaries {
    invariant has_shape(summaries, width), is_summed_up(summaries, level, index)
    invariant index < width_below(summaries, width, level)
    invariant if level == 0 { index == word } else { summaries[level - 1][index] != 0 }
    invariant every other in 0..64 * summaries[0].size {
      marks(summaries[0], other)
        == ((level > 0 and other == word) or marks((old summaries)[0], other))
    }

    was_marked_above = summary[index / 64] != 0
    summary[index / 64] |= bit(index)
    if was_marked_above { return }
    index /= 64
  }
}

fn unmark(edit summaries: [List<u64>], word: Size, width: ProofOnly<Int>) {
  proved require has_shape(summaries, width), is_summed_up(summaries, 0, 0), word < width

  claim has_shape(summaries, width), is_summed_up(summaries, 0, 0)
  claim every other in 0..64 * summaries[0].size {
    marks(summaries[0], other) == (other != word and marks((old summaries)[0], other))
  }

  var index = word
  for level, edit summary in summaries {
    invariant has_shape(summaries, width), is_summed_up(summaries, level, index)
    invariant if level == 0 { index == word } else { summaries[level - 1][index] == 0 }
    invariant every other in 0..64 * summaries[0].size {
      marks(summaries[0], other)
        == ((level == 0 or other != word) and marks((old summaries)[0], other))
    }

    summary[index / 64] &= ~bit(index)
    if summary[index / 64] != 0 { return }
    index /= 64
  }
}

fn first_marked(summaries: [List<u64>], width: ProofOnly<Int>) -> Size? {
  proved require has_shape(summaries, width), is_summed_up(summaries, 0, 0), width <= 1 << 26

  claim if result is some(first) { marks(summaries[0], first) }
  claim every word in 0..64 * summaries[0].size {
    if marks(summaries[0], word) { result is some(first) and first <= word }
  }

  var index = 0
  for level, summary in reverse summaries {
    invariant if level == summaries.size {
      index == 0
    } else {
      marks(summaries[level], index)
        and every before in 0..index { not marks(summaries[level], before) }
    }

    if summary[index] == 0 {
      proof all_are_empty(summaries, width, 0)
      return none
    }

    index = index * 64 + summary[index].trailing_zeros()
  }

  index
}

fn bit(index: Size) -> u64 { u64(1) << (index % 64) }

spec fn marks(words: [u64], index: Int) -> Bool {
  0 <= index < 64 * words.size and has_bit(words[index / 64], index % 64)
}

spec fn width_below(summaries: [List<u64>], width: Int, level: Int) -> Int {
  if 0 < level <= summaries.size { summaries[level - 1].size } else { width }
}

spec fn has_shape(summaries: [List<u64>], width: Int) -> Bool {
  summaries.size >= 1
    and summaries[summaries.size - 1].size == 1
    and every level in 0..summaries.size {
      summaries[level].size == (width_below(summaries, width, level) + 63) / 64 >= 1
    }
}

// Each summary agrees with the one below it, apart from one bit that may be out of date.
spec fn is_summed_up(summaries: [List<u64>], stale_level: Int, stale_index: Int) -> Bool {
  every level in 1..summaries.size {
    every index in 0..64 * summaries[level].size {
      (level == stale_level and index == stale_index)
        or marks(summaries[level], index)
          == (index < summaries[level - 1].size and summaries[level - 1][index] != 0)
    }
  }
}

proof fn all_are_empty(summaries: [List<u64>], width: Int, level: Int) {
  require has_shape(summaries, width), is_summed_up(summaries, 0, 0), 0 <= level < summaries.size
  require summaries[summaries.size - 1][0] == 0
  decreases summaries.size - level

  claim every index in 0..summaries[level].size { summaries[level][index] == 0 }

  if level + 1 < summaries.size { all_are_empty(summaries, width, level + 1) }
}
