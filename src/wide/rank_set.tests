type Step = add(u8) | remove(u8) | remove_best

test "it agrees with a Set" (steps: List<Step>) {
  // The strides put the ranks in one word, in neighboring words, and under different summaries.
  stride = each(1, 37, 1500)
  var set = RankSet.new(256 * stride), model = Set<u32>()
  for step in steps {
    match step {
      :add(number) => {
        set.add(u32(number * stride))
        model.add(u32(number * stride))
      }
      :remove(number) => {
        rank = u32(number * stride)
        expect set.has(rank) == model.has(rank)
        set.remove(rank)
        model.swap_remove(rank)
      }
      :remove_best => {
        expect set.best() == model.keys().min()
        rank = set.best() else continue
        set.remove(rank)
        model.swap_remove(rank)
      }
    }
  }

  for rank in model.keys().sorted() {
    expect set.has(rank) and set.best() == rank
    set.remove(rank)
  }

  expect set.best() is none
}

test "a full set empties in order, at the sizes where a level is added" {
  size = each(1, 64, 4096, 262_144) + each(-1, 0, 1)
  var set = RankSet.new(size)
  for rank in reverse 0..size { set.add(u32(rank)) }
  for rank in 0..size {
    expect set.best() == u32(rank)
    set.remove(u32(rank))
  }

  expect set.best() is none
}
