// Sketchers go over their own ink. That mustn't add a loop or a sharp point, or count one twice.
import random
import ./arrangement { Arrangement, Ratio }
import ./helpers {
  Curve, in_any_order, marks_for, puzzles_with_reach, report_for, ring, road, seen_along, shifted,
}
import ./puzzle { Puzzle }
import ./tour { levels }
import ./vector { Vector, clock_hand }
import ./wording { verdict_counts }

// Gives the mark for loops and points, and then the verdicts on the loops and on the sharp points.
fn outcome(puzzle: Puzzle, routes: [List<Vector>]) -> (Int, Text, Text) {
  report = report_for(puzzle, routes)
  (report.marks().shape, verdict_counts(report.loops), verdict_counts(report.sharp_points))
}

const nothing = "none, and you drew none"

// Strokes of one length, each of which starts `step` after the one before.
fn overlapping(curve: Curve, length: Int, step: Int) -> List<List<Vector>> {
  whole = curve.length() - 1
  List.filled_by((whole - length).ceil_div(step) + 1, i => {
    curve.traced(i * step, min(i * step + length, curve.length()), stride: 3)
  })
}

test "the axle's line can be drawn in short strokes that overlap" {
  puzzle = Puzzle(road(3, 0))
  strokes = overlapping(Curve(puzzle), 100, 50)
  expect strokes.size == 15 and outcome(puzzle, strokes) == (100, nothing, nothing)
  expect marks_for(puzzle, strokes).closeness == 100
}

test "a train wheel's loops can be drawn in short strokes that overlap" {
  puzzle = Puzzle(road(2, 6))
  expect outcome(puzzle, overlapping(Curve(puzzle), 100, 50)) == (100, "2 found", nothing)
}

test "a tire's arches can be traced again, backward and 8 lower" {
  puzzle = Puzzle(road(2, 4))
  again = shifted(puzzle.path, 0.0, 8.0).reversed()
  expect outcome(puzzle, [puzzle.path, again]) == (100, nothing, "2 found")
}

test "one of a tire's sharp points can be touched up" {
  puzzle = Puzzle(road(2, 4))
  touch_up = shifted(puzzle.path.filter(dot => -260.0 <= dot.x <= -140.0), 0.0, each(0.0, 8.0))
  expect outcome(puzzle, [puzzle.path, touch_up]) == (100, nothing, "2 found")
}

test "touch-ups on both sides of a line's end don't make a sharp point there" {
  puzzle = Puzzle(road(3, 0))
  (above, below) = (Curve(puzzle).traced(0, 50), Curve(puzzle).traced(0, 400))
  strokes = [copy puzzle.path, shifted(above, 0.0, -10.0).reversed(), shifted(below, 0.0, 10.0)]
  expect outcome(puzzle, strokes) == (100, nothing, nothing)
}

test "a tire's arches can be three strokes that meet at the sharp points" {
  puzzle = Puzzle(road(2, 4))
  arches = [(0, 360), (360, 1080), (1080, 1440)].map(((from, to)) => {
    puzzle.path[from..=to].map(dot => dot)
  })

  expect outcome(puzzle, arches) == (100, nothing, "2 found")
}

test "a deltoid can be traced twice around in one stroke" {
  puzzle = Puzzle(ring(3, 1, 4))
  expect outcome(puzzle, [puzzle.path + puzzle.path]) == (100, nothing, "3 found")
}

test "the snail can be traced in two whole strokes" {
  puzzle = Puzzle(Arrangement { track: :wheel(Ratio { track: 1, wheel: 1 }), reach: 7 })
  expect outcome(puzzle, [puzzle.path, puzzle.path]) == (100, "1 found", nothing)
}

test "an exact trace of any puzzle gets 100 for loops and points, drawn once or twice" {
  set_time_limit(120s)
  for puzzle in puzzles_with_reach(each(0..=8)) {
    route = seen_along(puzzle.path, 6.0, 6.0)
    var sketches: List<List<List<Vector>>> = [[route], [route, route], [route, route.reversed()]]
    if puzzle.line.is_closed {
      from_elsewhere = route[route.size / 3..] + route[..=route.size / 3]
      sketches.extend([[route + route], [route, from_elsewhere]])
    }

    for way, sketch in sketches {
      case = (puzzle.arrangement(), way)
      expect (case, marks_for(puzzle, sketch).shape) == (case, 100)
    }
  }
}

test "an exact trace of any puzzle gets 100 for loops and points in strokes that overlap" {
  set_time_limit(120s)
  for seed, puzzle in puzzles_with_reach(each(0..=8)) {
    var rng = random.new(seed)
    length = 80 + rng.below(200)
    step = length * (30 + rng.below(50)) / 100
    strokes = in_any_order(overlapping(Curve(puzzle), length, step), edit rng)
    case = puzzle.arrangement()
    expect (case, marks_for(puzzle, strokes).shape) == (case, 100)
  }
}

type LevelIndex = Int where 0 <= it < 18
type Hundredths = Int where 0 <= it <= 100

// A stroke over part of a curve. It's 10 away at most, of which `weave` swings to and fro.
data TouchUp { ends: (Hundredths, Hundredths), side: u8, weave: Hundredths }
type TouchUps = List<TouchUp> where it.size <= 4

fn TouchUp.over(self, route: [Vector]) -> List<Vector> {
  places = seen_along(route, 3.0, 3.0)
  (from, to) = (@ends.0 * (places.size - 1) / 100, @ends.1 * (places.size - 1) / 100)
  part = places[min(from, to)..=max(from, to)]
  weave = F64(@weave) / 100.0
  stroke = List.filled_by(part.size, i => {
    part[i] + clock_hand(F64(@side)) * 10.0 * (1.0 - weave + weave * (F64(i) / 5.0).sin())
  })

  if from <= to { stroke } else { stroke.reversed() }
}

test "no strokes within 10 of a level's trace change its loops and points" (
  index: LevelIndex,
  touch_ups: TouchUps,
) {
  set_time_limit(120s)
  puzzle = levels[index].puzzle()
  again = touch_ups.map(touch_up => touch_up.over(puzzle.path))
  expect outcome(puzzle, [puzzle.path] + again) == outcome(puzzle, [puzzle.path])
}

test "no further laps within 10 of the first change a level's loops and points" (
  index: LevelIndex,
  lap: TouchUp,
  whole_laps: Bool,
) {
  set_time_limit(120s)
  puzzle = levels[index].puzzle()
  if not puzzle.line.is_closed { return }
  whole = TouchUp { ..lap, ends: (0, 100) }.over(puzzle.path)
  rest = TouchUp { ..lap, ends: (0, lap.ends.1) }.over(puzzle.path)
  route = puzzle.path + (if whole_laps { whole + rest } else { rest })
  expect outcome(puzzle, [route]) == outcome(puzzle, [puzzle.path])
}

test "the join between two later laps doesn't make a sharp point" {
  puzzle = levels[14].puzzle()
  laps =
    [100, 4].flat_map(end => TouchUp { ends: (0, end), side: 44, weave: 100 }.over(puzzle.path))
  expect outcome(puzzle, [puzzle.path + laps]) == (100, nothing, "2 found")
}
