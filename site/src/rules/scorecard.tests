import ./link { read_scorecard }

fn totals(text: Str) -> Totals {
  totals_of(read_scorecard(text) else panic("they aren't marks"))
}

test "stars decide first, then the total of both marks, and otherwise it's a draw" {
  mine = totals("100-100,0-0,100-100,0-0,100-100")
  expect mine == Totals { closeness: 300, shape: 300, stars: 9 }
  fewer_stars = totals("79-100,79-100,79-100,79-100,29-100")
  expect fewer_stars == Totals { closeness: 345, shape: 500, stars: 8 }
  expect winner_of(mine, fewer_stars) == :me
  higher_total = totals("90-90,79-100,79-79,50-50,29-100")
  expect higher_total == Totals { closeness: 327, shape: 419, stars: 9 }
  expect winner_of(mine, higher_total) == :friend
  expect winner_of(mine, totals("60-60,60-60,60-60,60-60,30-90")) == :neither
}
