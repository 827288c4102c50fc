#!/bin/sh
# Builds a library that adds this package and returns its reports to other languages.
set -eu

. test/support/new_importer.sh
cat > src/main.stet <<'END'
import feeds/spread
import json { Json }

export fn arrange(edit feed: [Int]) -> spread.Report {
  spread.by_seller(edit feed, 3, seller => seller)
}

export fn arrange_top(edit feed: [Int]) -> spread.TopReport {
  spread.top_by_seller(edit feed, 3, 6, seller => seller)
}

data Reports { whole: spread.Report, top: spread.TopReport }
Reports is Json

// All that a caller in Stet can read of them.
export fn reports_as_json(feed: [Int]) -> Text {
  var whole = copy feed, top = copy feed
  json.encode(Reports { whole: arrange(edit whole), top: arrange_top(edit top) })
}

fn main() {}
END

stet check --lib python,rust,go,c,js,wasm,swift,kotlin
for language in python rust go c; do
  stet build src/main.stet --lib "$language" --name shop -o "dist/$language"
done

python3 -m zipfile -e dist/python/*.whl dist/site-packages
PYTHONPATH=dist/site-packages python3 - <<'END'
import json
from array import array
from itertools import product
from shop import Movement, Report, Shortfall, Spacing, TopReport
from shop import arrange, arrange_top, reports_as_json

feed = array("q", [1, 1, 2, 3])
assert arrange(feed) == Report(
    spacing=Spacing.met,
    movement=Movement(items_moved=3, total_distance=4, furthest_up=1, furthest_down=2),
)
assert list(feed) == [1, 2, 3, 1]

feed = array("q", [1, 2, 3, 4, 9, 9, 9, 9])
assert arrange_top(feed) == TopReport(
    spacing=Spacing.short(Shortfall(wanted=3, achieved=1, crowded_position=2, crowded_count=4)),
    movement=Movement(items_moved=3, total_distance=4, furthest_up=2, furthest_down=1),
    spaced_top=6,
)
assert list(feed) == [1, 2, 9, 3, 4, 9, 9, 9]


# This names no field, so one that's added to a report has to be readable here too.
def contents(value):
    match value:
        case int():
            return value
        case Spacing.short(shortfall):
            return {"short": contents(shortfall)}
        case Spacing():
            return value.name
        case _:
            return {name: contents(field) for name, field in value._asdict().items()}


for size in range(7):
    for sellers in product(range(3), repeat=size):
        whole, top = arrange(array("q", sellers)), arrange_top(array("q", sellers))
        expected = json.loads(reports_as_json(sellers))
        assert {"whole": contents(whole), "top": contents(top)} == expected, sellers
END
