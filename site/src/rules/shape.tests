import ./helpers { path, puzzles_with_reach }
import ./vector { clock_hand }

fn verdicts(truth: [(Int, Int)], drawn: [(Int, Int)]) -> List<(Text, F64)> {
  compare(path(truth), path(drawn)).map(call => (call.verdict.name, call.place.x))
}

test "a feature is in the right place up to 70 away, and no further" {
  expect verdicts([(0, 0)], [(42, 56)]) == [("found", 0.0)]
  expect verdicts([(0, 0)], [(42, 57)]) == [("misplaced", 0.0)]
}

test "of two that could stand for a feature, the further one is the extra" {
  expect verdicts([(0, 0)], [(60, 0), (10, 0)]) == [("found", 0.0), ("extra", 60.0)]
  expect verdicts([(0, 0)], [(300, 0), (100, 0)]) == [("misplaced", 0.0), ("extra", 300.0)]
}

test "one drawn feature can't stand for two true ones" {
  expect verdicts([(0, 0), (50, 0)], [(30, 0)]) == [("found", 50.0), ("missed", 0.0)]
}

test "the nearest pair gives way if it would take another feature's only partner" {
  expect verdicts([(0, 0), (50, 0)], [(40, 0), (90, 0)]) == [("found", 0.0), ("found", 50.0)]
}

test "in every puzzle, features that are all drawn 65 to one side are all found" {
  set_time_limit(120s)
  for puzzle in puzzles_with_reach(each(1..=8)) {
    truth = puzzle.features.loops.map(it => it.middle) + puzzle.features.sharp_points
    for direction in 0..6 {
      calls = compare(truth, truth.map(place => place + clock_hand(F64(direction)) * 65.0))
      expect (puzzle.arrangement(), shape_mark(calls)) == (puzzle.arrangement(), 100)
    }
  }
}

// On a grid this coarse, features are often crowded, tied or in the very same place.
type Cell = Int where 0 <= it <= 4
type Cells = List<(Cell, Cell)> where it.size <= 5

// Tries every way to pair them. Cells are 35 wide, so two that are 2 apart are just near enough.
fn most_found(truth: [(Cell, Cell)], drawn: [(Cell, Cell)]) -> Int {
  (x, y) = truth.first() else return 0
  var most = most_found(truth[1..], drawn)
  for i, (drawn_x, drawn_y) in drawn {
    if (drawn_x - x).pow(2) + (drawn_y - y).pow(2) <= 4 {
      most = max(most, 1 + most_found(truth[1..], drawn[..i] + drawn[i + 1..]))
    }
  }

  most
}

fn places_in(cells: [(Cell, Cell)]) -> List<Vector> {
  path(cells.map(((x, y)) => (35 * x, 35 * y)))
}

test "no other way of pairing would find more" (truth: Cells, drawn: Cells) {
  calls = compare(places_in(truth), places_in(drawn))
  expect calls.count(call => call.verdict == :found) == most_found(truth, drawn)
}

test "a scribble with hundreds of features in one spot is paired too" {
  truth = List.filled_by(8, i => clock_hand(F64(i)) * 30.0)
  calls = compare(truth, List.filled_by(600, i => clock_hand(F64(i)) * F64(i % 40)))
  expect calls.count(call => call.verdict == :found) == 8 and calls.size == 600
}
