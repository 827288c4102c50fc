test "a run keeps its size and its lane" (size: RunSize, lane: Lane) {
  expect Run(size, lane).size() == size and Run(size, lane).lane() == lane
}

fn sizes_in(letters: Str, longest: RunSize) -> List<Int> {
  var feed = Runs<u8>.with_room(letters.size)
  feed.read(letters.bytes, longest, letter => letter)
  feed.runs.map(run => Int(run.size()))
}

test sizes_in {
  "a", 7       => [1]
  "aabccca", 7 => [2, 1, 3, 1]
  "aaaaab", 2  => [2, 2, 1, 1]
  "aab", 1     => [1, 1, 1]
}

test "the runs spell the feed, however it's read" (numbers: List<u8>) {
  items = numbers.map(number => number / 200)
  longest = each(1, 3, 7)
  var feed = Runs<u8>.with_room(items.size)
  for batch in items.chunks(each(1, 5, 1000)) { feed.read(batch, longest, seller => seller) }

  var spelled = List<u8>()
  for index, run in feed.runs {
    expect 1 <= run.size() <= longest
    spelled.grow_by(run.size(), feed.sellers[index])
  }

  expect spelled == items
}
