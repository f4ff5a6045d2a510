test "portions go clockwise from the top, and a portion's quarters go outward" {
  portions = each(30, 60)
  (top, right, bottom) =
    (bead(0, portions), bead(portions / 4 * 4, portions), bead(portions * 2, portions))
  expect top.0 == 0.0 and top.1 < -50.0
  expect right.0 > 50.0 and right.1.abs() < 7.0
  expect bottom.0.abs() < 0.01 and bottom.1 > 50.0
  expect bead(3, portions).1 < bead(2, portions).1 < bead(1, portions).1 < top.1
}
