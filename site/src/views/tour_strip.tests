import test_tabs { css, wait }
import ../page_helpers { draw, draw_cycloid, kicker, marks_on, open_game, places_of, roll, strokes }

with test_tabs

test "the best marks are kept, and a reload goes on from the first level that's left" {
  set_time_limit(120s)
  tab = open_game()
  expect kicker(tab) == ["Puzzle 1 of 18", "0 of 54 stars"]
  draw_cycloid(tab)
  roll(tab)
  expect tab.has_text(css(".lesson"), "The bottom of a rolling tire is standing still.")
  tab.click("Try again")
  draw(tab, [(0, 0), (90, 0)])
  roll(tab)
  tab.click("Next")
  draw(tab, [(-400, 0), (0, 0)])
  roll(tab)
  expect tab.texts(css(".mark"))[0] == "Closeness 54 Covering the curve: 54% Keeping to it: 100%"
  tab.reload()
  expect kicker(tab) == ["Puzzle 3 of 18", "5 of 54 stars"]
  expect tab.is_visible("1. A spot on a tire, 3 stars") and tab.is_visible("2. The axle, 2 stars")
  expect places_of(tab, ".tile:nth-child(2) > svg path").all(place => place.y == 0.0)
}

test "the browser keeps both marks of a level's best go, and nothing from free play" {
  set_time_limit(120s)
  tab = open_game()
  tab.click("2. The axle")

  // Each of these earns two stars, so only their marks can tell them apart.
  for (end, drawn, kept) in [(0, 54, 54), (120, 69, 69), (40, 59, 69)] {
    draw(tab, [(-400, 0), (end, 0)])
    roll(tab)
    expect marks_on(tab) == ["{drawn}", "100"]
    expect tab.stored(:local, "progress")
      == `{"best":{"The axle":{"closeness":` + "{kept}" + `,"shape":100}}}`
    tab.click("Try again")
  }

  before = tab.stored(:local, "progress")
  tab.visit("/?puzzle=road-2-0")
  draw(tab, [(-400, 0), (400, 0)])
  roll(tab)
  expect marks_on(tab) == ["100", "100"] and tab.stored(:local, "progress") == before
}

test "a tile keeps its secret while the wheel rolls, but leaving early loses no marks" {
  set_time_limit(120s)
  tab = open_game()
  draw_cycloid(tab)
  tab.click("Roll the wheel")
  wait(1s)
  expect tab.count(css(".tile > svg")) == 0 and tab.is_visible("0 of 54 stars")
  tab.click("8. Three to one")
  wait(9s)
  expect tab.count(css(".tile > svg")) == 1 and tab.is_visible("1. A spot on a tire, 3 stars")
  expect strokes(tab) == 0 and tab.is_disabled("Roll the wheel")
}

test "a reload while the wheel rolls loses no marks" {
  set_time_limit(120s)
  tab = open_game()
  draw_cycloid(tab)
  tab.click("Roll the wheel")
  wait(1s)
  tab.reload()
  expect kicker(tab) == ["Puzzle 2 of 18", "3 of 54 stars"]
}

test "a click on the current level keeps the sketch" {
  tab = open_game()
  draw(tab, [(0, 0), (90, 0)])
  tab.click("1. A spot on a tire")
  expect strokes(tab) == 1
}

test "two tabs that play at the same time both keep their stars" {
  set_time_limit(120s)
  (first, second) = (open_game(), open_game())
  second.click("2. The axle")
  draw(second, [(-400, 0), (400, 0)])
  draw_cycloid(first)
  first.click("Roll the wheel")
  second.click("Roll the wheel")
  wait(6s)
  for tab in [first, second] { expect tab.is_visible("6 of 54 stars") }
}
