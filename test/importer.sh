#!/bin/sh
# Releases a program that adds this package, with items and a closure that its proofs don't cover.
# A `must` line here, or a `proved require` on a `pub` function, would have that release prove the
# package all over again, which is slow and can fail.
set -eu

. test/support/new_importer.sh
cat > src/main.stet <<'END'
import feeds/spread
import io

unique type Listing { seller: (Text, Int), id: Int, photo: io.File? = none }

fn main() {
  var feed = List<Listing>(), calls = 0
  for id in 0..5 { feed.push(Listing { seller: ("ann", id / 2), id }) }
  report = spread.by_seller(edit feed, 2, listing => {
    calls += 1
    listing.seller
  })

  Console.print("{feed.map(listing => listing.id)} {calls} {report.movement.items_moved}")

  depth = Env.args()[0].to_int() else panic("the argument is a depth")
  top = spread.top_by_seller(edit feed, 4, depth, listing => {
    calls += 1
    listing.seller
  })

  Console.print("{feed.map(listing => listing.id)} {calls} {top.spaced_top}")
}
END

stet release > release.log 2>&1 || { cat release.log; exit 1; }
if grep '^Proved' release.log; then
  echo "the importer had to prove the package's claims"
  exit 1
fi

test "$(out/main 0)" = "[0, 2, 1, 3, 4] 5 2
[0, 2, 4, 1, 3] 10 3"

# A negative depth is refused with a panic, which only a built program can show.
if out/main -1 > /dev/null 2> refusal.log; then
  echo "a negative depth was accepted"
  exit 1
fi

grep "doesn't meet its type's" refusal.log
