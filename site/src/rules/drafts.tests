import json
import ./helpers { path, road, stroke_along }
import ./puzzle { Puzzle }
import ./round { Round }

test "any sketch reads back from storage as it was" (arrangement: Arrangement, sketch: List<Ink>) {
  var drafts = Drafts {}
  drafts.keep(arrangement, sketch)
  expect json.decode<Drafts>(json.encode(drafts)).sketch_for(arrangement) == sketch
}

test "Undo takes a kept sketch off a stroke at a time, even one with more than 100" {
  sketch = List.filled_by(130, y => Ink { stroke: stroke_along(path([(0, y), (9, y)])) })
  var round = Round(Puzzle(road(2, 4)), sketch)
  for left in reverse 0..130 {
    round.apply(:undo)
    expect round.sketch == sketch[..left]
  }

  expect not round.history.can_undo()
}
