test "a distance is measured straight across, from either end" {
  (near, far) = (Point { x: 1.0, y: 2.0 }, Point { x: -2.0, y: 6.0 })
  expect near.distance_to(far) == 5.0 and far.distance_to(near) == 5.0
  expect near.distance_to(near) == 0.0
}

test "a fish at the very middle of the net still has a way to flee" {
  expect Point {}.with_length(2.0) == Point { y: 2.0 }
}
