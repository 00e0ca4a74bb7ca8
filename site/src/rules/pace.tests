import ./helpers { Moves, breaks_the_pace, corners_after, path, puzzles_with_reach, seen_along }
import ./vector { clock_hand }

fn is_too_quick(places: [Vector]) -> Bool {
  var pace = Pace(places[0])
  for place in places { pace = pace.moved_to(place) }
  pace.is_too_quick
}

// A pen makes two moves, and turns between them.
fn is_turn_too_quick(before: F64, degrees: F64, after: F64) -> Bool {
  is_too_quick([Vector { y: before }, Vector {}, clock_hand(degrees.to_radians()) * after])
}

test is_turn_too_quick {
  20.0, 180.0, 20.0  => false
  20.1, 30.1, 1.0    => true
  1.0, -30.1, 20.1   => true
  300.0, 30.0, 300.0 => false
  300.0, 180.0, 5.0  => true
  300.0, 90.0, 0.0   => false
}

test "any pen is too quick just if it turns by over 30 degrees beside a gap of over 20" (
  moves: Moves,
) {
  expect is_too_quick(path(corners_after(moves))) == breaks_the_pace(moves)
}

test "no trace of any puzzle is too quick with 20 between places" {
  set_time_limit(120s)
  for puzzle in puzzles_with_reach(each(0..=8)) {
    expect not is_too_quick(seen_along(puzzle.path, 20.0, 20.0))
  }
}
