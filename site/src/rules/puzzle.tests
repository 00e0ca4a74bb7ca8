import ./arrangement { Ratio }
import ./helpers { all_arrangements, puzzles_with_reach, ring, road }
import ./design { Design, Kind }

test "loops that are too small to draw are discarded, even those too small to see" {
  expect Puzzle(road(2, 5)) fails Flaw.small_loops
  expect Puzzle(road(4, 5)) fails Flaw.small_loops
  expect Puzzle(road(2, 6)).features.loops.size == 2
}

test "other unfair arrangements are discarded, each for its own reason" {
  expect Puzzle(ring(5, 1, 3)) fails Flaw.tight_bends
  expect Puzzle(ring(3, 1, 8)) fails Flaw.tangled
  expect Puzzle(ring(5, 2, 8)) fails Flaw.tangled
  expect Puzzle(ring(6, 5, 0)) fails Flaw.tangled
  long = Arrangement { track: :wheel(Ratio { track: 8, wheel: 7 }), reach: 4 }
  expect Puzzle(long) fails Flaw.too_long
}

test "a tire's sharp points are where the dot meets the road" {
  [first, second] = Puzzle(road(2, 4)).features.sharp_points else panic("there should be two")
  expect first.distance_to(Vector { x: -200.0, y: 63.7 }) < 4.0
  expect second.distance_to(Vector { x: 200.0, y: 63.7 }) < 4.0
}

// This measures room in another way than the rule does.
test "a disc 24 wide fits inside every loop of every puzzle" {
  set_time_limit(120s)
  var with_loops = 0
  for arrangement in all_arrangements() {
    if arrangement.loop_count() == 0 { continue }
    puzzle = Puzzle(arrangement) catch _ { continue }
    with_loops += 1
    for found in puzzle.features.loops {
      for i in 0..found.size {
        expect puzzle.line.bead(found.start + i).distance_to(found.middle) >= 12.0
      }
    }
  }

  expect with_loops > 100
}

test "there are puzzles for every place of the dot, and 306 in all" {
  set_time_limit(120s)
  counts = List.filled_by(9, reach => puzzles_with_reach(reach).size)
  expect counts.all(count => count > 0) and counts.sum() == 306
}

// The other tests only try ratios in their lowest terms, but the workshop and links allow any.
test "a ratio that isn't in its lowest terms makes the same puzzle, or is discarded too" {
  set_time_limit(120s)
  (kind, reach) = (each(Kind.ring, :wheel, :peg), each(0..=8))
  for track in 1..=8 {
    for wheel in 1..=8 {
      common = track.gcd(wheel)
      if common == 1 { continue }
      lowest = Ratio { track: track / common, wheel: wheel / common }
      design = Design { kind, reach, ratio: Ratio { track, wheel } }
      given = design.arrangement() else continue
      reduced = Design { ..design, ratio: lowest }.arrangement() else panic("it fits just as well")
      expect (given, outline(given)) == (given, outline(reduced))
    }
  }
}

// Gives the numbers of loops and sharp points, and where the dot is at each eighth of its journey.
fn outline(arrangement: Arrangement) -> (Int, Int, List<Vector>)? {
  puzzle = Puzzle(arrangement) catch _ { return none }
  places = List.filled_by(9, i => puzzle.path[i * (puzzle.path.size - 1) / 8] + 0.123)
  rounded = places.map(place => Vector { x: place.x.round(), y: place.y.round() })
  (puzzle.features.loops.size, puzzle.features.sharp_points.size, rounded)
}

test "the line that's marked against follows the dot from start to finish" {
  set_time_limit(120s)
  for puzzle in puzzles_with_reach(each(0..=8)) {
    // The beads have to turn up in order, each one on the path, and the dot never strays from them.
    var passed = 0
    beads = puzzle.line.beads
    for step in 1..puzzle.path.size {
      (from, to) = (puzzle.path[step - 1], puzzle.path[step])
      while passed + 1 < beads.size and is_on_the_way(beads[passed + 1], from, to) { passed += 1 }
      expect to.distance_to(beads[passed]) < 4.001
    }

    expect beads[0] == puzzle.path[0] and passed == beads.size - 1
  }
}

fn is_on_the_way(place: Vector, from: Vector, to: Vector) -> Bool {
  from.distance_to(place) + place.distance_to(to) < from.distance_to(to) + 1e-9
}

test "each time that the dot dips, it makes one of the puzzle's sharp points or loops" {
  set_time_limit(120s)
  for puzzle in puzzles_with_reach(each(1..=8)) {
    (track, features) = (puzzle.arrangement().track, puzzle.features)
    for dip in 0..track.dips() {
      lowest = puzzle.path[(2 * dip + 1) * track.wheel_teeth() / 2]

      // Where a line doubles right back, the tip may be either of its last two beads.
      expect features.sharp_points.is_empty()
        or features.sharp_points.any(tip => tip.distance_to(lowest) < 8.0)
      expect features.loops.is_empty() or features.loops.any(found => {
        any i in 0..found.size { puzzle.line.bead(found.start + i).distance_to(lowest) < 4.0 }
      })
    }
  }
}

// Looks at the path itself, without the game's formula or its way of finding loops, which can't see
// the very smallest. Any loop that's 30 wide is over 90 around.
fn has_tiny_loop(arrangement: Arrangement) -> Bool {
  machine = Machine(arrangement)
  apart = arrangement.track.wheel_teeth() / 180
  count = arrangement.track.last_step() / apart + 1
  dots = List.filled_by(count, i => machine.pose_at(i * apart).dot)
  for first in 1..count {
    (a, b) = (dots[first - 1], dots[first])
    var around = a.distance_to(b)
    for last in first + 1..count {
      (c, d) = (dots[last - 1], dots[last])
      around += c.distance_to(d)
      if around > 90.0 { break }
      if is_astride(a, b, c, d) and is_astride(c, d, a, b) { return true }
    }
  }

  false
}

// Whether c and d are clearly on opposite sides of the line through a and b.
fn is_astride(a: Vector, b: Vector, c: Vector, d: Vector) -> Bool {
  (b - a).cross(c - a) * (b - a).cross(d - a) < -1e-12
}

test "no puzzle's path has a loop that's too small to draw" {
  set_time_limit(120s)
  expect has_tiny_loop(road(4, 5)) and has_tiny_loop(ring(8, 1, 5))
  for puzzle in puzzles_with_reach(each(0..=8)) {
    arrangement = puzzle.arrangement()
    expect (arrangement, has_tiny_loop(arrangement)) == (arrangement, false)
  }
}
