import ./helpers { in_fours, path, seen_along, stroke_along }
import ./line { length_of }

fn ink_through(corners: [(Int, Int)], is_too_quick: Bool = false) -> Ink {
  Ink { stroke: stroke_along(path(corners)), is_too_quick }
}

fn rubbed(sketch: [Ink], route: [Vector]) -> List<Ink> {
  var rub = Rub(sketch, route[0])
  for place in route[1..] { rub.move_to(place) }
  rub.left()
}

test "a tap in the middle of a stroke leaves two, in its place among the others" {
  (above, below) = (ink_through([(0, -21), (90, -21)]), ink_through([(0, 21), (90, 21)]))
  middle = ink_through([(-90, 50), (-90, 0), (90, 0), (90, 50)])
  expect rubbed([above, middle, below], path([(0, 0)])) == [
    above,
    ink_through([(-90, 50), (-90, 0), (-21, 0)]),
    ink_through([(21, 0), (90, 0), (90, 50)]),
    below,
  ]
}

test "the eraser takes what it passes between the places that it's seen at" {
  expect rubbed([ink_through([(-90, 0), (90, 0)])], path([(0, -200), (0, 200)]))
    == [ink_through([(-90, 0), (-21, 0)]), ink_through([(21, 0), (90, 0)])]
}

test "ink goes from 20 away, but not from any further" {
  line = [ink_through([(-90, 0), (90, 0)])]
  expect rubbed(line, path([(-128, 20), (128, 20)])).is_empty()
  expect rubbed(line, [Vector { x: -128.0, y: 20.1 }, Vector { x: 128.0, y: 20.1 }]) == line
}

test "a piece with no length isn't left, just as a click leaves no ink" {
  expect rubbed([ink_through([(-21, 0), (21, 0)])], path([(0, 0)])).is_empty()
}

test "a slanting line doesn't creep as it's rubbed away a little at a time" {
  route = seen_along(path([(400, 137), (0, 0)]), each(0.3, 1.0, 4.0, 500.0), 0.1)
  expect rubbed([ink_through([(-400, -137), (400, 137)])], route)
    == [ink_through([(-400, -137), (-19, -7)])]
}

test "a rub that crosses a line at a shallow angle leaves two pieces, and no crumbs" {
  route = in_fours(path([(-400, -40 - each(0..20)), (400, 40)]))
  expect rubbed([ink_through([(-400, -137), (400, 137)])], route).size == 2
}

test "a second tap on the same spot finds nothing more to take" {
  for rise in 0..100 {
    tap = [Vector { x: F64(rise) / 7.0, y: 0.3 }]
    once = rubbed([ink_through([(-100, -rise), (100, rise)])], tap)
    expect once.size == 2 and rubbed(once, tap) == once
  }
}

test "a piece is too quick just if its stroke was, and it still has such a turn" {
  corners = [(-160, -120), (0, 0), (120, -160)]
  quick = [ink_through(corners, is_too_quick: true)]
  expect rubbed(quick, path([(-80, -60)])).map(ink => ink.is_too_quick) == [false, true]
  expect rubbed(quick, path([(0, 0)])).map(ink => ink.is_too_quick) == [false, false]
  expect rubbed([ink_through(corners)], path([(-80, -60)])).map(ink => ink.is_too_quick)
    == [false, false]
}

type Near = Int where -70 <= it <= 70
type Corners = List<(Near, Near)> where 1 <= it.size <= 5
type Sketch = List<Corners> where it.size <= 3

fn route_of(corners: Corners) -> List<Vector> { path(corners.map(((x, y)) => (Int(x), Int(y)))) }

fn sketch_of(strokes: [Corners]) -> List<Ink> {
  strokes.map(it => Ink { stroke: stroke_along(route_of(it)) }).filter(it => it.stroke.has_moved())
}

// This works the distance out in its own way, as a check on the eraser's.
fn gap_from(place: Vector, route: [Vector]) -> F64 {
  var gap = place.distance_to(route[0])
  for i in 1..route.size {
    (a, b) = (route[i - 1], route[i])
    gap = min(gap, place.distance_to(b))
    if (place - a).dot(b - a) > 0.0 and (place - b).dot(a - b) > 0.0 {
      gap = min(gap, (place - a).cross(b - a).abs() / a.distance_to(b))
    }
  }

  gap
}

fn is_on(sketch: [Ink], place: Vector) -> Bool {
  sketch.any(ink => gap_from(place, ink.stroke.places()) <= 0.51)
}

fn all_along(sketch: [Ink]) -> List<Vector> {
  sketch.flat_map(ink => seen_along(ink.stroke.places(), 0.7, 0.7))
}

fn length_of_all(sketch: [Ink]) -> F64 { sketch.map(ink => length_of(ink.stroke.places())).sum() }

test "any rub takes the ink within its reach, leaves the rest where it was, and adds none" (
  strokes: Sketch,
  corners: Corners,
) {
  before = sketch_of(strokes)
  route = route_of(corners).map(place => place * 1.03)
  left = rubbed(before, route)
  expect all_along(left).all(place => is_on(before, place) and gap_from(place, route) > 19.0)
  expect all_along(before).all(place => gap_from(place, route) <= 22.0 or is_on(left, place))
  expect left == before or length_of_all(left) < length_of_all(before)
  if all_along(before).all(place => gap_from(place, route) > 20.4) { expect left == before }

  // Each piece is the very stroke that a pen would leave if it went that way.
  expect left.all(ink => ink.stroke.has_moved() and ink.stroke == stroke_along(ink.stroke.places()))
}
