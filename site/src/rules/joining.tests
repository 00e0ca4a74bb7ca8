// The page says to use as many strokes as you like. These tests lift the pen, and put it down
// again.
import ./helpers { road, seen_along, stroke_along }
import ./marks { Marks, report_on }
import ./puzzle { Puzzle }
import ./vector { Vector }

const full_marks = Marks { closeness: 100, shape: 100 }

fn marks_for(puzzle: Puzzle, routes: [List<Vector>]) -> Marks {
  report_on(routes.map(route => stroke_along(route)), puzzle).marks()
}

// Each piece begins at the very place where the one before it ends.
fn cut_at(route: [Vector], cuts: [Int]) -> List<List<Vector>> {
  edges = [0] + cuts.sorted() + [route.size - 1]
  List.filled_by(edges.size - 1, i => route[edges[i]..=edges[i + 1]].map(place => place))
}

test "a train wheel's loops can be traced in strokes that are 100 long" {
  puzzle = Puzzle(road(2, 6))
  route = seen_along(puzzle.path, 1.0, 0.5)
  strokes = cut_at(route, List.filled_by(route.size / 100, i => 100 * (i + 1)))
  expect marks_for(puzzle, strokes) == full_marks
}
