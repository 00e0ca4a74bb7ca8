import random
import ./helpers {
  Curve, full_marks, in_fours, marks_for, path, puzzles_with_reach, report_for, ring, road,
  seen_along,
}

test "closeness falls with the gap, and with what's left undrawn" {
  hub = Puzzle(road(2, 0))
  expect marks_for(hub, [path([(-400, 15), (400, 15)])]).closeness == 100

  // A gap of 40 earns half, both ways.
  expect marks_for(hub, [path([(-400, 40), (400, 40)])]).closeness == 25
  expect marks_for(hub, [path([(-400, 65), (400, 65)])]).closeness == 0

  // The ink covers 101 of the 201 beads, and the 16 just past its end earn 9.5 more.
  half = report_for(hub, [path([(-400, 0), (0, 0)])])
  expect half.closeness == Closeness { coverage: 54, accuracy: 100 }
}

test "ink counts for closeness even where two strokes run past each other" {
  // The first stroke's last 25 beads go straight up, and earn just 9.5. So 227 beads earn 211.5.
  strokes = [path([(-400, 0), (0, 0), (0, -100)]), path([(0, 0), (400, 0)])]
  report = report_for(Puzzle(road(2, 0)), strokes)
  expect report.closeness == Closeness { coverage: 100, accuracy: 93 }
}

test "shading in the whole board earns no star" {
  scribble = List.filled_by(60, i => (15 * i - 450, if i % 2 == 0 { -200 } else { 200 }))
  report = report_for(Puzzle(road(2, 4)), [path(scribble)])
  expect report.closeness.coverage == 100
  expect report.marks().shape < 5 and report.marks().stars() == 0
}

test "the mark for shape counts what's found, misplaced, missed and extra" {
  tire = Puzzle(road(2, 4))
  expect marks_for(tire, [path([(-200, -90), (-200, 60), (200, 60), (200, -90)])]).shape == 100
  expect marks_for(tire, [path([(-200, -90), (-200, 60), (0, 60), (0, -90)])]).shape == 75
  expect marks_for(tire, [path([(-200, -90), (-200, 60), (200, 60)])]).shape == 50
  expect marks_for(tire, [path([(-300, -90), (-200, 60), (0, -190), (200, 60), (300, -90)])]).shape
    == 66
  expect marks_for(tire, [path([(-400, 0), (400, 0)])]).shape == 0
}

test "a loop doesn't pass for a sharp point, even in the right place" {
  expect marks_for(Puzzle(road(2, 4)), [Puzzle(road(2, 6)).path]).shape == 0
  expect marks_for(Puzzle(road(2, 6)), [Puzzle(road(2, 4)).path]).shape == 0
}

test "on a smooth curve, each extra costs half of the mark for shape" {
  hub = Puzzle(road(2, 0))
  expect marks_for(hub, [path([(-200, -90), (-200, 60), (200, 60)])]).shape == 50
  expect marks_for(hub, [Puzzle(road(3, 4)).path]).shape == 0
}

test "a shuttle's line may be drawn once, or there and back" {
  corners: List<(Int, Int)> = each(
    [(-295, 0), (295, 0)],
    [(0, 0), (295, 0), (-295, 0)],
    [(0, 0), (295, 0), (-295, 0), (0, 0)],
  )
  expect marks_for(Puzzle(ring(2, 1, 4)), [path(corners)]) == full_marks
}

test "a shuttle's far end is found when the pen starts just short of the other one" {
  expect marks_for(Puzzle(ring(2, 1, 4)), [path([(260, 0), (295, 0), (-250, 0)])]).shape == 100
}

test "a shuttle's end is found when the pen comes back past its start to reach it" {
  corners: List<(Int, Int)> =
    each([(-180, 0), (295, 0), (-295, 0)], [(-172, 0), (255, 0), (-255, 0), (-217, 0)])
  expect marks_for(Puzzle(ring(2, 1, 4)), [path(corners)]).shape == 100
}

test "a shuttle's ends are only found where they're drawn" {
  shuttle = Puzzle(ring(2, 1, 4))
  expect marks_for(shuttle, [path([(-295, 0), (200, 0)])]).shape == 75
  expect marks_for(shuttle, [path([(0, -295), (0, 295)])]).shape == 50
  expect marks_for(shuttle, [Puzzle(ring(2, 1, 2)).path]).shape == 0
}

// The true ends are at 295 to each side.
type NearEnd = Int where 255 <= it <= 335
type Along = Int where -295 <= it <= 295
type Aside = Int where -40 <= it <= 40

test "a sketch that reaches both ends of a shuttle has them found, whatever else is in it" (
  ends: (NearEnd, NearEnd),
  start: Along,
  finish: Along?,
  stray: (Along, Aside)?,
) {
  var corners: List<(Int, Int)> = [(start, 0), (ends.0, 0), (-ends.1, 0)]
  if finish is some(x) { corners.push((x, 0)) }
  var strokes: List<List<Vector>> = [path(corners)]
  if stray is some((x, lean)) { strokes.push(path([(x, 100), (x + lean, 200), (x, 300)])) }
  report = report_for(Puzzle(ring(2, 1, 4)), strokes)
  expect report.sharp_points.count(call => call.verdict == :found) == 2
}

test "on the axle's journey of 800, it takes 160 of ink to get a mark for loops and points" {
  (length, shape) = each((20, 0), (150, 0), (159, 0), (160, 100), (170, 100))
  expect marks_for(Puzzle(road(3, 0)), [path([(-400, 0), (length - 400, 0)])]).shape == shape
}

test "the ink of all the strokes counts together" {
  strokes = [path([(-400, 0), (-315, 0)]), path([(-115, 0), (-30, 0)])]
  expect marks_for(Puzzle(road(3, 0)), strokes).shape == 100
}

test "ink that's gone over again counts again toward the fifth" {
  (times, shape) = each((3, 0), (5, 100))
  report = report_for(Puzzle(road(3, 0)), List.filled(times, in_fours(path([(0, 0), (40, 0)]))))
  expect report.marks() == Marks { closeness: 14, shape } and report.has_enough_ink == (shape > 0)
}

test "ink that goes there and back counts both ways" {
  (back, has_enough_ink) = each((78, false), (82, true))
  route = seen_along(path([(0, 0), (80, 0), (80 - back, 3)]), each(1.0, 6.0), 2.0)
  expect report_for(Puzzle(road(3, 0)), [route]).has_enough_ink == has_enough_ink
}

test "a shuttle's journey is there and back, so it takes 236 of ink" {
  (length, shape) = each((20, 0), (235, 0), (236, 75), (590, 100))
  expect marks_for(Puzzle(ring(2, 1, 4)), [path([(-295, 0), (length - 295, 0)])]).shape == shape
}

test "in every puzzle, ink for under a fifth of the journey gets 0, and more is marked in full" {
  set_time_limit(120s)
  for puzzle in puzzles_with_reach(each(0..=8)) {
    curve = Curve(puzzle)
    journey = curve.places.size
    for percent in [2, 19, 21] {
      half = journey * percent / 200
      pieces = [0, journey / 2].map(from => curve.traced(from, from + half, stride: 3))
      report = report_for(puzzle, pieces)
      earned = if percent < 20 { 0 } else { shape_mark(report.loops + report.sharp_points) }
      case = (puzzle.arrangement(), percent)
      expect (case, report.marks().shape) == (case, earned)
    }
  }
}

test "stars go by the weaker mark" {
  pairs = [(29, 100), (30, 0), (100, 49), (50, 50), (79, 100), (100, 79), (80, 80)]
  stars = pairs.map(((closeness, shape)) => Marks { closeness, shape }.stars())
  expect stars == [0, 1, 1, 2, 2, 2, 3]
}

// Follows the true curve with a hand that drifts and trembles, and is seen every `stride` units on
// average. Like the dot, a hand has to slow down to turn back.
fn traced_by_hand(puzzle: Puzzle, stride: Int) -> List<Vector> {
  steps_unseen = (stride * puzzle.path.size).ceil_div(4 * puzzle.line.beads.size)
  var rng = random.new(7)
  var places = List<Vector>()
  var traveled = 0.0
  for step, dot in puzzle.path {
    traveled += dot.distance_to(puzzle.path[max(step - 1, 0)])
    if step % steps_unseen != 0 and step < puzzle.path.size - 1 { continue }
    drift = Vector { x: (traveled / 70.0).sin(), y: (traveled / 45.0).cos() } * 4.0
    tremble = Vector { x: rng.float(), y: rng.float() } * 1.5
    places.push(dot + drift + tremble)
  }

  places
}

test "a shaky hand that follows the curve gets full marks in every puzzle, slow or quick" {
  set_time_limit(120s)
  for puzzle in puzzles_with_reach(each(0..=8)) {
    for stride in [1, 6, 16] {
      marks = marks_for(puzzle, [traced_by_hand(puzzle, stride)])
      case = (puzzle.arrangement(), stride)
      expect (case, marks) == (case, full_marks)
    }
  }
}
