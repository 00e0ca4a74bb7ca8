fn kept_after(goes: [(Int, Int)]) -> (Int, Int)? {
  var progress = Progress {}
  for (closeness, shape) in goes { progress.record("The axle", Marks { closeness, shape }) }
  progress.best.get("The axle").map(best => (best.closeness, best.shape))
}

test "the best go has the most stars, then the highest total, and then came first" {
  expect kept_after([(100, 79), (80, 80)]) == (80, 80)
  expect kept_after([(80, 80), (100, 79)]) == (80, 80)
  expect kept_after([(90, 80), (80, 100), (85, 85)]) == (80, 100)
  expect kept_after([(90, 80), (80, 90)]) == (90, 80)
  expect kept_after([(0, 0)]) == (0, 0)
}
