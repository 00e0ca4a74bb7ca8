type Small = Int where -9 <= it <= 9
type Count = Int where 1 <= it <= 9

fn through(points: [(Int, Int)]) -> List<(F64, F64)> {
  var stroke = Stroke(Point { x: 0, y: 0 })
  for (x, y) in points { stroke = stroke.extended_to(Point { x, y }) }
  stroke.places().map(place => (place.x, place.y))
}

test "a stroke keeps its ends and its bends" {
  expect through([(1, 1), (3, 3), (3, 3), (4, 3), (9, 3)]) == [(0.0, 0.0), (3.0, 3.0), (9.0, 3.0)]
}

test "doubling back is a bend" {
  expect through([(9, 0), (4, 0)]) == [(0.0, 0.0), (9.0, 0.0), (4.0, 0.0)]
}

test "a pen that dawdles leaves the same stroke as one that dashes" (
  moves: [(Small, Small, Count); 8],
) {
  var quick = Stroke(Point { x: 0, y: 0 })
  var slow = Stroke(Point { x: 0, y: 0 })
  for (dx, dy, count) in moves {
    for _ in 0..count {
      slow = slow.extended_to(Point { x: slow.tip.x + dx, y: slow.tip.y + dy })
    }

    quick = quick.extended_to(slow.tip)
  }

  expect slow == quick
}
