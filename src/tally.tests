expect Tally.of([0, 1, 2]) == Tally {}

test "moves up and moves down are measured apart" {
  expect Tally.of([0, 4, 1, 2, 3, 5])
    == Tally { items_moved: 4, total_down: 3, furthest_up: 1, furthest_down: 3 }
}
