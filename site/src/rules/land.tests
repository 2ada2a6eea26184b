expect lots.size == plot_count
expect address(0) == "1 High Street" and address(31) == "6 Low Street"
expect address(12) == "2 Spring Street" and address(13) == "4 Spring Street"

test "a hundred paces is close, and any more isn't" {
  expect Point(0, 0).is_close_to(Point(60, 80))
  expect not Point(0, 0).is_close_to(Point(60, 81))
  expect Point(0, 0).paces_to(Point(60, 80)) == 100
  expect Point(0, 0).paces_to(Point(60, 81)) == 101
}

test "a plot is close to just the six that touch it" {
  expect address(23) == "3 Ox Lane"
  near = plots().filter(plot => plot != 23 and center(plot).is_close_to(center(23)))
  expect near.map(plot => address(plot)) == [
    "3 Middle Street", "4 Middle Street", "2 Ox Lane", "4 Ox Lane", "3 Low Street", "4 Low Street",
  ]
}
