import ./helpers { path, road, stroke_along }

fn line_at(y: Int) -> Ink { Ink { stroke: stroke_along(path([(-90, y), (90, y)])) } }

fn rub_through(edit round: Round, corners: [(Int, Int)]) {
  route = path(corners)
  var rub = Rub(round.sketch, route[0])
  for place in route { rub.move_to(place) }
  round.apply(:rub(rub))
}

test "a rub is one step however many strokes it touches, and none if it touches no ink" {
  sketch = [line_at(0), line_at(50), line_at(100)]
  var round = Round(Puzzle(road(2, 4)), sketch)
  rub_through(edit round, [(0, 0), (0, 30), (0, 100)])
  rubbed = copy round.sketch
  expect rubbed.size == 6
  rub_through(edit round, [(0, -150)])
  round.apply(:undo)
  expect round.sketch == sketch
  rub_through(edit round, [(0, -150)])
  round.apply(:redo)
  expect round.sketch == rubbed
}

test "the eraser goes off however the sketch comes to be blank, and stays off" {
  var round = Round(Puzzle(road(2, 4)), [line_at(0)])
  expect not round.is_erasing
  round.switch_eraser(true)
  rub_through(edit round, [(90, 0)])
  expect round.is_erasing
  match each("rub", "clear", "undo") {
    "rub" => rub_through(edit round, [(-90, 0), (90, 0)])
    "clear" => round.apply(:clear)
    else => for _ in 0..2 { round.apply(:undo) }
  }

  expect round.sketch.is_empty() and not round.is_erasing
  round.switch_eraser(true)
  round.apply(:add(line_at(0)))
  expect not round.is_erasing
}

test "what's left gets the marks of those pieces, and can't be rubbed after the hand-in" {
  var round = Round(Puzzle(road(3, 0)), [line_at(0), line_at(150)])
  round.switch_eraser(true)
  rub_through(edit round, [(0, 0), (0, 150), (-90, 150), (90, 150)])
  round.hand_in()
  round.switch_eraser(true)
  expect not round.is_erasing
  rub_through(edit round, [(50, 0)])
  pieces = [stroke_along(path([(-90, 0), (-21, 0)])), stroke_along(path([(21, 0), (90, 0)]))]
  expect strokes_of(round.sketch) == pieces and round.report == report_on(pieces, round.puzzle)
}
