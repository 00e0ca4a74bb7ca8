// The page says to use as many strokes as you like. These tests lift the pen, and put it down
// again.
import math { tau }
import random
import ./helpers {
  Curve, dips_of, full_marks, in_any_order, marks_for, path, puzzles_with_reach, report_for, ring,
  road, seen_along,
}
import ./marks { Marks }
import ./puzzle { Puzzle }
import ./tour { levels }
import ./vector { clock_hand }

test "strokes that meet are one line, in any order and either direction" {
  var pieces = [path([(0, 0), (100, 0)]), path([(110, 0), (200, 0)]), path([(190, 3), (300, 3)])]
  pieces[each(0..3)].reverse()
  pieces.swap(2, each(0..3))
  [line] = lines_from(pieces) else panic("they weren't joined")
  expect 75 <= line.beads.size <= 76 and not line.is_closed
}

test "strokes that are apart, or that only cross, stay separate" {
  expect lines_from([path([(0, 0), (100, 0)]), path([(140, 0), (200, 0)])]).size == 2
  expect lines_from([path([(0, 0), (200, 200)]), path([(0, 200), (200, 0)])]).size == 2
}

test "a circuit is closed if it stops a little short of its start, or runs past it" {
  (end, is_closed) = each((50, false), (85, true), (100, true), (170, true))
  lines = lines_from([path([(100, 0), (200, 0), (200, 200), (0, 200), (0, 2), (end, 2)])])
  expect lines.map(line => line.is_closed) == [is_closed]
  expect lines[0].beads.size <= 200
}

test "any strokes at all make lines of evenly spaced beads" (strokes: List<List<(i8, i8)>>) {
  paths = strokes.map(corners => path(corners.map(((x, y)) => (Int(x), Int(y)))))
  lines = lines_from(paths)
  expect lines.is_empty() == paths.all(it => it.is_empty()) and lines.size <= paths.size
  for line in lines {
    expect not line.beads.is_empty()
    for i in 1..line.beads.size {
      expect line.beads[i].distance_to(line.beads[i - 1]).is_near(4.0, 1e-6)
    }
  }
}

// Each piece begins at the very place where the one before it ends.
fn cut_at(route: [Vector], cuts: [Int]) -> List<List<Vector>> {
  edges = [0] + cuts.sorted() + [route.size - 1]
  List.filled_by(edges.size - 1, i => route[edges[i]..=edges[i + 1]].map(place => place))
}

test "a train wheel's loops can be traced in strokes that are 100 long" {
  puzzle = Puzzle(road(2, 6))
  route = seen_along(puzzle.path, 1.0, 0.5)
  strokes = cut_at(route, List.filled_by(route.size / 100, i => 100 * (i + 1)))
  expect marks_for(puzzle, strokes) == full_marks
}

// Cuts a route at random, and shuffles the pieces. About half of them are turned around.
fn jumbled(route: [Vector], cut_count: Int, seed: Int) -> List<List<Vector>> {
  var rng = random.new(seed)
  var cuts = List<Int>()
  for _ in 0..cut_count { cuts.push(rng.below(route.size)) }
  in_any_order(cut_at(route, cuts), edit rng)
}

test "an exact trace of any puzzle keeps its marks in many strokes, in any order and direction" {
  set_time_limit(120s)
  for seed, puzzle in puzzles_with_reach(each(0..=8)) {
    for cut_count in [3, 12] {
      case = (puzzle.arrangement(), cut_count)
      expect (case, marks_for(puzzle, jumbled(puzzle.path, cut_count, seed))) == (case, full_marks)
    }
  }
}

// There, four ends meet in one place, or two lead away side by side.
test "the pen can be lifted at each of a level's crossings and sharp points" {
  set_time_limit(120s)
  for level in levels {
    puzzle = level.puzzle()
    (beads, features) = (puzzle.line.beads, puzzle.features)
    cuts = features.loops.flat_map(found => [found.start, (found.start + found.size) % beads.size])
      + features.sharp_points.filter_map(tip => beads.find(tip))
    pieces = cut_at(beads, cuts)
    for strokes in [copy pieces, pieces.reversed(), pieces.sorted_by(piece => piece.size)] {
      expect (level.title, marks_for(puzzle, strokes)) == (level.title, full_marks)
    }
  }
}

test "two straight strokes that just miss each other have no sharp point" {
  strokes = [path([(-400, 10), (0, 10)]), path([(0, -10), (400, -10)])]
  expect marks_for(Puzzle(road(3, 0)), strokes) == full_marks
}

// This is a known limit, which README.md gives.
test "a deltoid in dashes of 30, with gaps of 10, loses its mark for loops and points" {
  puzzle = levels[7].puzzle()
  curve = Curve(puzzle)
  dashes = List.filled_by(curve.length().ceil_div(40), i => {
    curve.traced(40 * i, min(40 * i + 30, curve.length()))
  })

  expect marks_for(puzzle, dashes) == Marks { closeness: 100, shape: 0 }
}

// Drifts steadily across a route, by `drift` in all, so that it never leaves the glow.
fn drifting(route: [Vector], drift: Vector) -> List<Vector> {
  List.filled_by(route.size, i => route[i] + drift * (F64(i) / F64(route.size - 1) - 0.5))
}

test "a trace of any closed curve keeps its marks if it misses its start by 24, to any side" {
  set_time_limit(120s)
  for puzzle in puzzles_with_reach(each(0..=8)).filter(it => it.line.is_closed) {
    for side in [0.0, 2.0, 4.0] {
      stroke = drifting(puzzle.path, clock_hand(side) * 24.0)
      case = (puzzle.arrangement(), side)
      expect (case, marks_for(puzzle, [stroke])) == (case, full_marks)
    }
  }
}

test "a trace of any level keeps its marks in four strokes that miss each other by 20" {
  set_time_limit(120s)
  drift = clock_hand(F64(each(0..6))) * 20.0
  for level in levels {
    puzzle = level.puzzle()
    route = seen_along(puzzle.path, 2.0, 0.5)
    pieces = cut_at(route, [route.size / 4, route.size / 2, route.size * 3 / 4])
    strokes = pieces.map(piece => drifting(piece, drift))
    expect (level.title, marks_for(puzzle, strokes)) == (level.title, full_marks)
  }
}

test "a deltoid keeps its three points if the pen runs on for 150 past its start" {
  puzzle = Puzzle(ring(3, 1, 4))
  route = seen_along(puzzle.path, 1.0, 0.5)
  expect marks_for(puzzle, [route + route[..150]]) == full_marks
}

test "a trace of any closed curve keeps its marks, however much of a second lap it adds" {
  set_time_limit(120s)
  for puzzle in puzzles_with_reach(each(0..=8)).filter(it => it.line.is_closed) {
    route = seen_along(puzzle.path, 2.0, 0.5)
    for percent in [10, 40, 95] {
      stroke = route + route[..route.size * percent / 100]
      case = (puzzle.arrangement(), percent)
      expect (case, marks_for(puzzle, [stroke])) == (case, full_marks)
    }
  }
}

test "a trace of any level keeps its marks if the second stroke goes back over 200 of the first" {
  set_time_limit(120s)
  for level in levels {
    puzzle = level.puzzle()
    route = seen_along(puzzle.path, 2.0, 0.5)
    for percent in [40, 50, 60] {
      middle = route.size * percent / 100
      strokes = [cut_at(route, [middle + 50])[0], cut_at(route, [middle - 50])[1]]
      case = (level.title, percent)
      expect (case, marks_for(puzzle, strokes)) == (case, full_marks)
    }
  }
}

test "a slipped click leaves the point of two coins alone, where the trace begins and ends" {
  puzzle = levels[13].puzzle()
  curve = Curve(puzzle)
  tip = curve.distance_at(Vector { y: 98.0 })
  var strokes = [curve.traced(tip, tip + curve.length()), path([(0, 133), (each(1, 10), 133)])]
  strokes.swap(0, each(0, 1))
  expect marks_for(puzzle, strokes) == Marks { closeness: 99, shape: 100 }
}

// A dot or a line that begins within 60 of a place, and keeps clear of the curve's ink.
fn stray_near(place: Vector, curve: Curve, edit rng: random.Rng) -> List<Vector> {
  loop {
    from = place + clock_hand(tau * rng.float()) * 60.0 * rng.float()
    length = 1.5 + [0.0, 30.0, 150.0][rng.below(3)] * rng.float()
    mark = seen_along([from, from + clock_hand(tau * rng.float()) * length], 2.0, 2.0)
    if mark.all(it => curve.places.all(ink => ink.distance_to(it) > 5.0)) { return mark }
  }
}

test "no mark that keeps clear of the ink takes a sharp point away from ends that meet exactly" {
  set_time_limit(120s)
  var rng = random.new(each(0..4))
  for puzzle in puzzles_with_reach(4) {
    (curve, tips) = (Curve(puzzle), dips_of(puzzle))
    for _ in 0..6 {
      tip = tips[rng.below(tips.size)]
      (lifted, lap) = (curve.distance_at(tip), curve.length())
      trace: List<List<Vector>> = if not curve.is_closed {
        [curve.traced(0, lifted), curve.traced(lifted, lap)]
      } else if rng.chance(0.5) {
        [curve.traced(lifted, lifted + lap)]
      } else {
        [curve.traced(lifted - lap / 3, lifted), curve.traced(lifted, lifted - lap / 3 + lap)]
      }

      mark = stray_near(tip, curve, edit rng)
      strokes = in_any_order(trace + [mark], edit rng)
      calls = report_for(puzzle, strokes).sharp_points
      case = (puzzle.arrangement(), mark.first(), mark.last())
      expect (case, calls.count(call => call.verdict == :found)) == (case, tips.size)
    }
  }
}

test "a trace keeps a sharp point that it begins about 20 before, and ends about 20 past" {
  (number, tip, past) =
    each((8, Vector { x: 255.0, y: 147.0 }, 18), (13, Vector { x: 281.0, y: 91.0 }, 14))
  puzzle = levels[number - 1].puzzle()
  curve = Curve(puzzle)
  at = curve.distance_at(tip)
  expect marks_for(puzzle, [curve.traced(at - 22, at + curve.length() + past)]) == full_marks
}

test "a deltoid keeps a sharp point that two strokes overlap across" {
  puzzle = levels[7].puzzle()
  curve = Curve(puzzle)
  lifted = curve.distance_at(Vector { x: 237.0, y: 134.0 })
  resumed = curve.distance_at(Vector { x: 242.0, y: 141.0 })
  strokes = [curve.traced(0, lifted), curve.traced(resumed, curve.length())]
  expect marks_for(puzzle, strokes) == full_marks
}

// Traces a whole curve with ends that overlap from one distance to another. A closed curve can be
// one stroke, and an open one takes two.
fn overlapped(curve: Curve, from: Int, to: Int, is_lifted: Bool) -> List<List<Vector>> {
  lap = curve.length()
  if not curve.is_closed { return [curve.traced(0, to), curve.traced(from, lap)] }
  if not is_lifted { return [curve.traced(from, to + lap)] }
  [curve.traced(from - lap / 2, to), curve.traced(from, from - lap / 2 + lap)]
}

test "an exact trace of any level keeps a sharp point, however its ends overlap across it" {
  set_time_limit(120s)
  puzzle = each(levels.filter(it => it.arrangement.sharp_point_count() > 0)).puzzle()
  curve = Curve(puzzle)
  tip = curve.distance_at(dips_of(puzzle)[0])
  for before in 0..=33 by 3 {
    for past in 0..=33 by 3 {
      strokes = overlapped(curve, tip - before, tip + past, (before + past) % 2 == 0)
      case = (puzzle.arrangement(), before, past)
      expect (case, marks_for(puzzle, strokes)) == (case, full_marks)
    }
  }
}

test "an exact trace of any puzzle keeps its marks, wherever it begins and however it overlaps" {
  set_time_limit(120s)
  for seed, puzzle in puzzles_with_reach(each(0..=8)) {
    var rng = random.new(seed)
    (curve, dips) = (Curve(puzzle), dips_of(puzzle))
    for longest in [30, 80, curve.length()] {
      middle = if longest <= 80 and rng.choice(dips) is some(dip) {
        curve.distance_at(dip)
      } else {
        rng.below(curve.length())
      }

      (from, to) = (middle - rng.below(longest), middle + rng.below(longest))
      strokes = in_any_order(overlapped(curve, from, to, rng.chance(0.5)), edit rng)
      case = (puzzle.arrangement(), from, to)
      expect (case, marks_for(puzzle, strokes)) == (case, full_marks)
    }
  }
}
