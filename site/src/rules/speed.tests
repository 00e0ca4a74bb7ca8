// Drawing speed mustn't affect the score. These tests draw one curve at several speeds.
import ./arrangement { Arrangement, Ratio }
import ./helpers { Curve, full_marks, marks_for, puzzles_with_reach, road, seen_along }
import ./marks { Marks }
import ./puzzle { Puzzle }
import ./tour { levels }
import ./vector { Vector }

// If two of these curves' four crossings are missed, the other two are taken for loops.
test "a slow pen gets full marks on a curve that crosses itself at a shallow angle" {
  puzzle = Puzzle(Arrangement { track: :wheel(Ratio { track: 2, wheel: 3 }), reach: each(1, 3) })
  expect marks_for(puzzle, [seen_along(puzzle.path, 1.0, 0.25)]) == full_marks
}

test "an exact trace of any puzzle keeps its marks, with up to 20 units between places" {
  set_time_limit(120s)
  for puzzle in puzzles_with_reach(each(0..=8)) {
    for (stride, first) in [(1.0, 0.25), (4.0, 0.5), (20.0, 5.0), (20.0, 12.0), (20.0, 20.0)] {
      marks = marks_for(puzzle, [seen_along(puzzle.path, stride, first)])
      case = (puzzle.arrangement(), stride, first)
      expect (case, marks.shape, marks.closeness >= 99) == (case, 100, true)
    }
  }
}

type Mistake = too_small | off_center | far_off | unfinished | warped

fn sketched_with(mistake: Mistake, curve: [Vector]) -> List<Vector> {
  match mistake {
    :too_small => curve.map(dot => dot * 0.8)
    :off_center => curve.map(dot => dot + Vector { x: 30.0, y: -25.0 })
    :far_off => curve.map(dot => dot + Vector { x: 70.0, y: 50.0 })
    :unfinished => curve[..curve.size * 6 / 10]
    :warped =>
      curve.map(dot => dot + Vector { x: (dot.y / 90.0).sin(), y: (dot.x / 110.0).cos() } * 25.0)
  }
}

// Full marks would hide a difference, since there ink can stray by 15 for nothing. Closeness can't
// be quite equal, because a slow pen's line is more jagged, and a quick one cuts corners.
test "an imperfect sketch of any level gets the same marks, with up to 12 units between places" {
  set_time_limit(120s)
  mistake = Mistake.all[each(0..Mistake.all.size)]
  for level in levels {
    puzzle = level.puzzle()
    route = sketched_with(mistake, puzzle.path)
    var all_marks = List<Marks>()
    for stride in [0.5, 1.0, 2.0, 4.0, 8.0, 12.0] {
      for part in [0.4, 1.0] {
        all_marks.push(marks_for(puzzle, [seen_along(route, stride, part * stride)]))
      }
    }

    closenesses = all_marks.map(marks => marks.closeness).sorted()
    (lowest, highest) = (closenesses[0], closenesses[closenesses.size - 1])
    expect 0 < lowest and highest < 100
    expect (level.title, highest - lowest <= 2) == (level.title, true)
    expect (level.title, Set.of(all_marks.map(marks => marks.shape)).size) == (level.title, 1)
  }
}

// A hand trembles about 8 times a second, however slowly it goes, and is seen 60 times a second.
// Three units are one pixel of a road on a phone.
fn trembling(places: [Vector]) -> List<Vector> {
  List.filled_by(places.size, i => {
    places[i] + Vector { x: (0.84 * F64(i)).sin(), y: (0.71 * F64(i) + 1.0).sin() } * 3.0
  })
}

test "a straight line has no sharp points when a trembling hand draws it slowly" {
  puzzle = Puzzle(road(3, 0))
  expect marks_for(puzzle, [trembling(seen_along(puzzle.path, 0.2, 0.1))]) == full_marks
}

test "a trembling hand that traces any level gets full marks, however slowly it goes" {
  set_time_limit(120s)
  stride = each(0.1, 0.3, 1.0, 3.0)
  for level in levels {
    puzzle = level.puzzle()
    marks = marks_for(puzzle, [trembling(seen_along(puzzle.path, stride, 0.1))])
    expect (level.title, marks) == (level.title, full_marks)
  }
}

test "a slow, trembling hand doesn't make a short stroke into enough ink" {
  puzzle = Puzzle(road(3, 0))
  (length, shape) = each((20, 0), (120, 0), (170, 100))
  route = seen_along(Curve(puzzle).traced(0, length), each(0.1, 0.3, 1.0, 3.0), 0.1)
  expect marks_for(puzzle, [trembling(route)]).shape == shape
}
