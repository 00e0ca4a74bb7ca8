// A star crosses itself, but it has no loops, even when it's drawn a little unevenly.
import math { tau }
import ./helpers { Curve, path, seen_along, stroke_along }
import ./marks { Marks, report_on }
import ./tour { levels }

const full_marks = Marks { closeness: 100, shape: 100 }

fn marks_on_level_13(route: [Vector]) -> Marks {
  report_on([stroke_along(seen_along(route, 4.0, 4.0))], levels[12].puzzle()).marks()
}

// Each side is a parabola whose middle bows toward the board's.
fn star(bows: [Int]) -> List<Vector> {
  tips = path([(281, 91), (-173, -239), (0, 295), (173, -239), (-281, 91), (281, 91)])
  var route = List<Vector>()
  for side, bow in bows {
    (from, to) = (tips[side], tips[side + 1])
    inward = (from + to) / -(from + to).length()
    for step in 0..=100 {
      part = F64(step) / 100.0
      route.push(from + (to - from) * part + inward * F64(bow) * 4.0 * part * (1.0 - part))
    }
  }

  route
}

// Follows level 13 from the dot, and sways from side to side once in each `period` of the way.
fn swaying(sway: F64, period: F64) -> List<Vector> {
  places = Curve(levels[12].puzzle()).places
  List.filled_by(places.size, i => places[i] + Vector { x: sway * (tau * F64(i) / period).sin() })
}

test "a nearly perfect star has five sharp points and no loop" {
  route = each(star([35, 40, 35, 40, 35]), star([35, 35, 40, 40, 40]), swaying(11.0, 950.0))
  expect marks_on_level_13(route) == full_marks
}
