import ./arrangement { Ratio }
import ./helpers { all_arrangements, ring, road }

test "loops that are too small to draw are discarded, even those too small to see" {
  expect Puzzle(road(2, 5)) fails Flaw.small_loops
  expect Puzzle(road(4, 5)) fails Flaw.small_loops
  expect Puzzle(road(2, 6)).features.loops.size == 2
}

test "other unfair arrangements are discarded, each for its own reason" {
  expect Puzzle(ring(5, 1, 3)) fails Flaw.tight_bends
  expect Puzzle(ring(3, 1, 8)) fails Flaw.tangled
  expect Puzzle(ring(5, 2, 8)) fails Flaw.tangled
  expect Puzzle(ring(6, 5, 0)) fails Flaw.tangled
  long = Arrangement { track: :wheel(Ratio { track: 8, wheel: 7 }), reach: 4 }
  expect Puzzle(long) fails Flaw.too_long
}

test "a tire's sharp points are where the dot meets the road" {
  [first, second] = Puzzle(road(2, 4)).features.sharp_points else panic("there should be two")
  expect first.distance_to(Vector { x: -200.0, y: 63.7 }) < 4.0
  expect second.distance_to(Vector { x: 200.0, y: 63.7 }) < 4.0
}

// This measures room in another way than the rule does.
test "a disc 24 wide fits inside every loop of every puzzle" {
  set_time_limit(120s)
  var with_loops = 0
  for arrangement in all_arrangements() {
    if arrangement.loop_count() == 0 { continue }
    puzzle = Puzzle(arrangement) catch _ { continue }
    with_loops += 1
    for found in puzzle.features.loops {
      for i in 0..found.size {
        expect puzzle.line.bead(found.start + i).distance_to(found.middle) >= 12.0
      }
    }
  }

  expect with_loops > 100
}
