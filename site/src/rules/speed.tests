// Drawing speed mustn't affect the score. These tests draw one curve at several speeds.
import ./arrangement { Arrangement, Ratio }
import ./helpers { seen_along, stroke_along }
import ./marks { Marks, report_on }
import ./puzzle { Puzzle }
import ./vector { Vector }

fn marks_at(puzzle: Puzzle, route: [Vector], stride: F64, first: F64) -> Marks {
  report_on([stroke_along(seen_along(route, stride, first))], puzzle).marks()
}

// Two of these curves' crossings used to be missed, and then the other two were taken for loops.
test "a slow pen gets full marks on a curve that crosses itself at a shallow angle" {
  puzzle = Puzzle(Arrangement { track: :wheel(Ratio { track: 2, wheel: 3 }), reach: each(1, 3) })
  expect marks_at(puzzle, puzzle.path, 1.0, 0.25) == Marks { closeness: 100, shape: 100 }
}
