const small = Frame { width: 200.0, height: 100.0 }
const wide = Viewport { frame: small, box: Vector { x: 1001.0, y: 200.0 } }
const tall = Viewport { frame: small, box: Vector { x: 100.0, y: 100.0 } }

test "a pixel finds its place, in a box that's too wide or too tall" {
  corner = Vector { x: 100.0, y: -50.0 }
  expect wide.place_under(Vector { x: 700.5 }) == corner
  expect tall.place_under(Vector { x: 100.0, y: 25.0 }) == corner
}

test "the edge is the last whole unit that shows, and a place within it stays where it is" {
  (far, near) = (Vector { x: 900.0, y: -900.0 }, Vector { x: -99.5, y: 49.5 })
  expect wide.nearest_shown(far) == Vector { x: 250.0, y: -50.0 }
  expect tall.nearest_shown(far) == Vector { x: 100.0, y: -100.0 }
  expect wide.nearest_shown(near) == near and tall.nearest_shown(near) == near
}
