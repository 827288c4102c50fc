#!/bin/sh
# Releases a program that adds this package, with items and a closure that its proofs don't cover.
# A `must` line here, or a `proved require` on a `pub` function, would have that release prove the
# package all over again, which is slow and can fail.
set -eu

package=$PWD
folder=$(mktemp -d)
trap 'rm -rf "$folder"' EXIT
cd "$folder"

stet new . tool empty
stet add "$package" feeds/spread
rm -rf src/* test
cat > src/main.stet <<'END'
import feeds/spread
import io

unique type Listing { seller: (Text, Int), id: Int, photo: io.File? = none }

fn main() {
  var feed = List<Listing>(), calls = 0
  for id in 0..5 { feed.push(Listing { seller: ("ann", id / 2), id }) }
  report = spread.by_seller(edit feed, 2, listing => {
    calls += 1
    listing.seller
  })

  Console.print("{feed.map(listing => listing.id)} {calls} {report.movement.items_moved}")
}
END

stet release > release.log 2>&1 || { cat release.log; exit 1; }
if grep '^Proved' release.log; then
  echo "the importer had to prove the package's claims"
  exit 1
fi

test "$(out/main)" = "[0, 2, 1, 3, 4] 5 2"
