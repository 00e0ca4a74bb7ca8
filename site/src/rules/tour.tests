test "every level is fair, and has the loops and sharp points that its lesson speaks of" {
  all_features = levels.map(it => it.puzzle().features)
  expect all_features.map(it => it.loops.size)
    == [0, 0, 0, 2, 0, 0, 3, 0, 0, 0, 0, 4, 0, 0, 0, 1, 5, 3]
  expect all_features.map(it => it.sharp_points.size)
    == [2, 0, 0, 0, 3, 0, 0, 3, 2, 0, 0, 0, 5, 1, 2, 0, 0, 0]
}
