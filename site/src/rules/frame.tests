import ./helpers { all_arrangements }
import ./machine { Machine }

test "a pixel finds its place, in a box that's too wide or too tall" {
  frame = Frame { width: 200.0, height: 100.0 }
  corner = Vector { x: 100.0, y: -50.0 }
  expect frame.place_under(Vector { x: 700.0 }, Vector { x: 1000.0, y: 200.0 }) == corner
  expect frame.place_under(Vector { x: 100.0, y: 25.0 }, Vector { x: 100.0, y: 100.0 }) == corner
}

test "every journey stays in view" {
  for arrangement in all_arrangements() {
    frame = Frame.around(arrangement.track)
    expect Machine(arrangement).path().all(dot => frame.nearest_to(dot * 1.05) == dot * 1.05)
  }
}
