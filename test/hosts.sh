#!/bin/sh
# Builds a library that adds this package and returns its reports to other languages.
set -eu

package=$PWD
folder=$(mktemp -d)
trap 'rm -rf "$folder"' EXIT
cd "$folder"

stet new . tool empty
stet add "$package" feeds/spread
rm -rf src/* test
cat > src/main.stet <<'END'
import feeds/spread

export fn arrange(edit feed: [Int]) -> spread.Report {
  spread.by_seller(edit feed, 3, seller => seller)
}

export fn arrange_top(edit feed: [Int]) -> spread.TopReport {
  spread.top_by_seller(edit feed, 3, 6, seller => seller)
}

fn main() {}
END

for language in python rust go c; do
  stet build src/main.stet --lib "$language" --name shop -o "dist/$language"
done

python3 -m zipfile -e dist/python/*.whl dist/site-packages
PYTHONPATH=dist/site-packages python3 - <<'END'
from array import array
from shop import Movement, Report, Shortfall, Spacing, TopReport, arrange, arrange_top

feed = array("q", [1, 1, 2, 3])
assert arrange(feed) == Report(
    spacing=Spacing.met,
    movement=Movement(items_moved=3, total_distance=4, furthest_up=1, furthest_down=2),
)
assert list(feed) == [1, 2, 3, 1]

feed = array("q", [1, 2, 3, 4, 9, 9, 9, 9])
assert arrange_top(feed) == TopReport(
    spacing=Spacing.short(Shortfall(wanted=3, achieved=1, crowded_position=2, crowded_count=4)),
    movement=Movement(items_moved=3, total_distance=4, furthest_up=2, furthest_down=1),
    spaced_top=6,
)
assert list(feed) == [1, 2, 9, 3, 4, 9, 9, 9]
END
