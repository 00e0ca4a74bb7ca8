// Sketchers go over their own ink. That mustn't add a loop or a sharp point, or count one twice.
import ./arrangement { Arrangement, Ratio }
import ./helpers { ring, road, seen_along, shifted, stretch_of, stroke_along }
import ./marks { Marks, report_on }
import ./puzzle { Puzzle }
import ./vector { Vector }
import ./wording { verdict_counts }

// Gives the mark for loops and points, and then the verdicts on the loops and on the sharp points.
fn outcome(puzzle: Puzzle, routes: [List<Vector>]) -> (Int, Text, Text) {
  report = report_on(routes.map(route => stroke_along(route)), puzzle)
  (report.marks().shape, verdict_counts(report.loops), verdict_counts(report.sharp_points))
}

const nothing = "none, and you drew none"

// Strokes of one length, each of which starts `step` after the one before.
fn overlapping(route: [Vector], length: Int, step: Int) -> List<List<Vector>> {
  whole = seen_along(route, 1.0, 1.0).size - 2
  List.filled_by((whole - length).ceil_div(step) + 1, i => {
    stretch_of(route, i * step, i * step + length)
  })
}

test "the axle's line can be drawn in short strokes that overlap" {
  puzzle = Puzzle(road(3, 0))
  strokes = overlapping(puzzle.path, 100, 50)
  expect strokes.size == 15 and outcome(puzzle, strokes) == (100, nothing, nothing)
  expect report_on(strokes.map(stroke_along), puzzle).marks().closeness == 100
}

test "a train wheel's loops can be drawn in short strokes that overlap" {
  puzzle = Puzzle(road(2, 6))
  expect outcome(puzzle, overlapping(puzzle.path, 100, 50)) == (100, "2 found", nothing)
}

test "a tire's arches can be traced again, backward and 8 lower" {
  puzzle = Puzzle(road(2, 4))
  again = shifted(puzzle.path, 0.0, 8.0).reversed()
  expect outcome(puzzle, [puzzle.path, again]) == (100, nothing, "2 found")
}

test "one of a tire's sharp points can be touched up" {
  puzzle = Puzzle(road(2, 4))
  touch_up = shifted(puzzle.path.filter(dot => -260.0 <= dot.x <= -140.0), 0.0, each(0.0, 8.0))
  expect outcome(puzzle, [puzzle.path, touch_up]) == (100, nothing, "2 found")
}

test "a tire's arches can be three strokes that meet at the sharp points" {
  puzzle = Puzzle(road(2, 4))
  arches = [(0, 360), (360, 1080), (1080, 1440)].map(((from, to)) => {
    puzzle.path[from..=to].map(dot => dot)
  })

  expect outcome(puzzle, arches) == (100, nothing, "2 found")
}

test "a deltoid can be traced twice around in one stroke" {
  puzzle = Puzzle(ring(3, 1, 4))
  expect outcome(puzzle, [puzzle.path + puzzle.path]) == (100, nothing, "3 found")
}

test "the snail can be traced in two whole strokes" {
  puzzle = Puzzle(Arrangement { track: :wheel(Ratio { track: 1, wheel: 1 }), reach: 7 })
  expect outcome(puzzle, [puzzle.path, puzzle.path]) == (100, "1 found", nothing)
}
