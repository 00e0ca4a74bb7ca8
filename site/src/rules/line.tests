import ./helpers { path }

test "beads are evenly spaced, however the path's places are" (corners: List<(i8, i8)>) {
  beads = beads_along(path(corners.map(((x, y)) => (Int(x), Int(y)))))
  for i in 1..beads.size { expect beads[i].distance_to(beads[i - 1]).is_near(4.0, 1e-6) }
}

test "a hand that trembles on the spot adds no beads" {
  trembling = path([(0, 0), (9, 0), (10, 1), (9, 1), (10, -1), (9, -1), (10, 0), (17, 0)])
  expect beads_along(trembling) == path([(0, 0), (4, 0), (8, 0), (12, 0), (16, 0)])
}
