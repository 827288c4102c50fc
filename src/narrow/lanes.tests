import ./runs { Runs }

// Shows the lanes side by side, with a dot for a position that stays empty.
fn laid_out(letters: Str, distance: SmallDistance, batch_size: Int) -> Text {
  var feed = Runs<u8>.with_room(letters.size)
  var lanes = Lanes<u8, max_lanes>.new(distance, letters.bytes[0], proof_only(feed.cut()))
  for batch in letters.bytes.chunks(batch_size) {
    feed.read(batch, longest_run(distance), letter => letter)
    lanes.advance(feed.sellers, edit feed.runs, () => {})
  }

  var ends = [0; max_lanes]
  lanes.finish(edit feed.runs, edit ends)
  var shown = List<u8>.filled((ends.max() else 0) - distance + 1, '.')
  for index, run in reverse feed.runs {
    for _ in 0..run.size() {
      ends[run.lane()] -= distance
      shown[ends[run.lane()]] = feed.sellers[index]
    }
  }

  shown.utf8_lossy()
}

fn picked(letters: Str, distance: SmallDistance) -> Text { laid_out(letters, distance, 100) }

test picked {
  "a", 3          => "a"
  "abcabc", 3     => "abcabc"
  "aabcde", 3     => "abcade"
  "aabacadefg", 3 => "abcadeafga"
  "aaabbabc", 2   => "abababac"
  "bcdeaaa", 2    => "bcdea.a.a"
  "aab", 16       => "ab..............a"
}

test "a seller's items are always apart, however the feed is read" (
  numbers: List<u8>,
  distance: SmallDistance,
) {
  letters = "a" + numbers.map(number => 'a' + number % 5 * (number % 4)).utf8_lossy()
  shown = laid_out(letters, distance, each(1, 3))
  expect shown == picked(letters, distance)
  expect shown.bytes.filter(letter => letter != '.').sorted() == letters.bytes.sorted()
  for position, letter in shown.bytes {
    expect letter == '.' or not shown.bytes[..position].last_items(distance - 1).has(letter)
  }
}
