// Reading loops from a sketch: first what is one, and then the woven curves that have none.
import math { tau }
import random
import ./arrangement { Arrangement, Ratio }
import ./features { features_of }
import ./helpers {
  Curve, counts, full_marks, in_fours, marks_for, path, puzzles_with_reach, stroke_along,
}
import ./joining { lines_from }
import ./marks { lines_of }
import ./puzzle { Puzzle }
import ./tour { levels }
import ./vector { clock_hand }

test "a loop is measured, and its corners aren't sharp points" {
  square = path([(-100, 0), (60, 0), (60, 60), (0, 60), (0, -100)])
  expect counts([square]) == (1, 0)
  found = features_of(lines_from([square])).loops[0]
  expect found.width.is_near(60.0, 2.0)
  expect found.middle.distance_to(Vector { x: 30.0, y: 30.0 }) < 2.0
}

test "a loop is found where its two passes run along the same row as they cross" {
  (joins, leaves, down) = (each(-40, -20), each(20, 40), each(1, -1))

  // The ends lead away, or this would be a closed line that overlaps itself.
  first_pass = [(-200, -150), (-100, -12), (-30, 0), (30, 0), (100, 12)]
  second_pass = [(-100, 12), (joins, 0), (leaves, 0), (100, -12), (200, -150)]
  corners = first_pass[..] + [(100, 90), (-100, 90)] + second_pass
  expect counts([path(corners.map(((x, y)) => (x, down * y)))]).0 == 1
}

test "loops that overlap their neighbors are each counted once" {
  coil =
    List.filled_by(301, i => Vector { x: 0.5 * F64(i) } + clock_hand(tau * F64(i) / 100.0) * 50.0)
  expect counts([coil]) == (3, 0)
}

test "a figure of eight has two loops" {
  eight = List.filled_by(101, i => {
    t = tau * F64(i) / 100.0 + 0.5
    Vector { x: 290.0 * t.sin(), y: 90.0 * (2.0 * t).sin() }
  })

  expect counts([eight]) == (2, 0)
}

test "a loop counts once if the pen goes around it twice" {
  around = [(60, 0), (60, 60), (0, 60), (0, 0)]
  expect counts([path([(-100, 0)][..] + around + around + [(0, -100)])]) == (1, 0)
}

test "a circle by itself is no loop, however often the pen goes around it" {
  spiral = List.filled_by(60 * each(1, 2, 3) + 1, i => {
    clock_hand(tau * F64(i) / 60.0) * 40.0 + Vector { x: F64(i) / 20.0 }
  })

  expect counts([spiral]) == (0, 0)
}

test "a five-pointed star has no loops, and its first corner counts" {
  star = List.filled_by(6, i => clock_hand(tau * 0.4 * F64(i)) * 200.0)
  expect counts([star]) == (0, 5)
}

// Each side is a parabola whose middle bows toward the board's.
fn star(bows: [Int]) -> List<Vector> {
  tips = path([(281, 91), (-173, -239), (0, 295), (173, -239), (-281, 91), (281, 91)])
  var route = List<Vector>()
  for side, bow in bows {
    (from, to) = (tips[side], tips[side + 1])
    inward = (from + to) / -(from + to).length()
    for step in 0..=100 {
      part = F64(step) / 100.0
      route.push(from + (to - from) * part + inward * F64(bow) * 4.0 * part * (1.0 - part))
    }
  }

  in_fours(route)
}

// Follows a curve from the dot, and sways to and fro once in each `period` of the way.
fn swaying(puzzle: Puzzle, sway: Vector, period: Int) -> List<Vector> {
  places = Curve(puzzle).places
  route = List.filled_by(places.size, i => places[i] + sway * (tau * F64(i) / F64(period)).sin())
  in_fours(route)
}

fn star_puzzle() -> Puzzle { levels[12].puzzle() }

test "a nearly perfect star has five sharp points and no loop" {
  puzzle = star_puzzle()
  route = each(
    star([35, 40, 35, 40, 35]),
    star([35, 35, 40, 40, 40]),
    swaying(puzzle, Vector { x: 11.0 }, 950),
  )
  expect marks_for(puzzle, [route]) == full_marks
}

test "a star gets full marks however each of its sides bows, from 30 to 42" {
  set_time_limit(120s)
  puzzle = star_puzzle()
  var rng = random.new(1)
  for _ in 0..150 {
    bows = List.filled_by(5, _ => 30 + rng.below(13))
    expect (bows, marks_for(puzzle, [star(bows)])) == (bows, full_marks)
  }
}

test "a trace of the star gets full marks if it sways by up to 12" {
  set_time_limit(120s)
  puzzle = star_puzzle()
  for sway in [-12.0, -10.0, 9.0, 10.0, 11.0, 12.0] {
    for period in 800..=1100 by 25 {
      route = swaying(puzzle, Vector { x: sway }, period)
      case = (sway, period)
      expect (case, marks_for(puzzle, [route])) == (case, full_marks)
    }
  }
}

fn loops_along(route: [Vector]) -> List<Loop> { features_of(lines_of([stroke_along(route)])).loops }

// Unlike a star's, its woven stretches come in two sizes.
test "a hoop's woven curve gains no loop if it sways by 12" {
  set_time_limit(120s)
  puzzle = Puzzle(Arrangement { track: :peg(Ratio { track: 2, wheel: 5 }), reach: 5 })
  for period in 900..=1300 by 25 {
    route = swaying(puzzle, Vector { y: 12.0 }, period)
    expect (period, loops_along(route).size) == (period, 0)
  }
}

// This bends the whole board by up to 12 each way, so the curve crosses itself just as it did.
fn bent(curve: [Vector], edit rng: random.Rng) -> List<Vector> {
  (across, down) = (tau * rng.float(), tau * rng.float())
  scale = 60.0 + 120.0 * rng.float()
  curve.map(place => {
    place + Vector { x: (across + place.y / scale).sin(), y: (down + place.x / scale).sin() } * 12.0
  })
}

test "no curve without loops gains one when it's gently bent" {
  set_time_limit(120s)
  for seed, puzzle in puzzles_with_reach(each(0..=8)) {
    if not puzzle.line.is_closed or not puzzle.features.loops.is_empty() { continue }
    var rng = random.new(seed)
    route = in_fours(puzzle.path)
    for attempt in 0..12 {
      case = (puzzle.arrangement(), attempt)
      expect (case, loops_along(bent(route, edit rng)).size) == (case, 0)
    }
  }
}
