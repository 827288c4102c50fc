#!/bin/sh
# A distance below 1 stops either call with a panic, which only a built program can show.
set -eu

. test/support/new_importer.sh
cat > src/main.stet <<'END'
import feeds/spread

fn main() {
  [call, number] = Env.args() else panic("the arguments are a call and a distance")
  distance = number.to_int() else panic("the distance is a number")
  var feed = [1, 1, 2]
  if call == "by_seller" {
    _ = spread.by_seller(edit feed, distance, seller => seller)
  } else {
    _ = spread.top_by_seller(edit feed, distance, 3, seller => seller)
  }

  Console.print("{feed}")
}
END

stet build -o main
for call in by_seller top_by_seller; do
  test "$(./main $call 1)" = "[1, 1, 2]"
  test "$(./main $call 2)" = "[1, 2, 1]"
  for distance in 0 -1; do
    status=0
    ./main $call $distance 2> refusal.log || status=$?
    test $status = 101
    grep "doesn't meet its type's" refusal.log
  done
done
