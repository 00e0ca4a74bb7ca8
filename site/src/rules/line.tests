import ./helpers { path }

test "beads are evenly spaced, however the path's places are" (corners: List<(i8, i8)>) {
  beads = beads_along(path(corners.map(((x, y)) => (Int(x), Int(y)))))
  for i in 1..beads.size { expect beads[i].distance_to(beads[i - 1]).is_near(4.0, 1e-6) }
}

test "a hand that trembles on the spot adds no beads" {
  trembling = path([(0, 0), (9, 0), (10, 1), (9, 1), (10, -1), (9, -1), (10, 0), (17, 0)])
  expect beads_along(trembling) == path([(0, 0), (4, 0), (8, 0), (12, 0), (16, 0)])
}

test "strokes that meet are one line, in any order and either direction" {
  var pieces = [path([(0, 0), (100, 0)]), path([(110, 0), (200, 0)]), path([(190, 3), (300, 3)])]
  pieces[each(0..3)].reverse()
  pieces.swap(2, each(0..3))
  [line] = lines_from(pieces) else panic("they weren't joined")
  expect 75 <= line.beads.size <= 76 and not line.is_closed
}

test "strokes that are apart, or that only cross, stay separate" {
  expect lines_from([path([(0, 0), (100, 0)]), path([(140, 0), (200, 0)])]).size == 2
  expect lines_from([path([(0, 0), (200, 200)]), path([(0, 200), (200, 0)])]).size == 2
}

test "a circuit is closed if it stops a little short of its start, or runs past it" {
  (end, is_closed) = each((50, false), (85, true), (100, true), (170, true))
  lines = lines_from([path([(100, 0), (200, 0), (200, 200), (0, 200), (0, 2), (end, 2)])])
  expect lines.map(line => line.is_closed) == [is_closed]
  expect lines[0].beads.size <= 200
}
