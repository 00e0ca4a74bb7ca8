import test_tabs { css }
import ../page_helpers {
  drag_slowly, draw, is_at, marks_on, open_game, places_of, point_at, reading, roll, strokes,
}
import ../rules/helpers { path }

with test_tabs

test "the page says what it sees in the sketch, and where" {
  tab = open_game()
  draw(tab, [(-400, -64), (-200, 60), (-100, -70)])
  expect tab.texts(css(".reading")) == ["Your sketch has no loops and 1 sharp point."]
  expect is_at(tab, ".seen", -200.0, 60.0, slack: 4.0)
  draw(tab, [(0, 0), (160, 0), (160, 60), (100, 60), (100, -100)])
  expect tab.texts(css(".reading")) == ["Your sketch has 1 loop and 1 sharp point."]
  expect tab.count(css(".seen")) == 2
}

test "a turn of 70 degrees is a sharp point, and one of 60 isn't" {
  set_time_limit(120s)
  (y, seen, mark) = each((-115, "no sharp points", "100"), (-140, "1 sharp point", "50"))
  tab = open_game(address: "/?puzzle=road-3-0")
  drag_slowly(tab, [(-200, y), (0, 0), (200, y)])
  expect reading(tab) == ["no loops and {seen}"]
  roll(tab)
  expect marks_on(tab)[1] == mark
}

test "ink that's gone over again shows nothing new before the hand-in" {
  tab = open_game()
  draw(tab, [(-400, -64), (-200, 60), (-100, -70)])
  draw(tab, [(-100, -62), (-200, 68), (-400, -56)])
  expect tab.texts(css(".reading")) == ["Your sketch has no loops and 1 sharp point."]
  expect tab.count(css(".seen")) == 1
}

test "Undo takes back a stroke, or a Clear" {
  tab = open_game()
  expect tab.is_disabled("Undo") and tab.is_disabled("Clear")
  draw(tab, [(0, 0), (90, 0)])
  draw(tab, [(0, 90), (90, 90)])
  tab.click("Clear")
  expect strokes(tab) == 0
  tab.click("Undo")
  expect strokes(tab) == 2
  tab.click("Undo")
  expect places_of(tab, ".ink") == path([(0, 0), (90, 0)])
}

test "while the eraser is on, a circle shows its reach at the pointer or the keys' nib" {
  set_time_limit(120s)
  tab = open_game()
  eraser = css(".eraser")
  draw(tab, [(0, 0), (90, 0)])
  expect not tab.is_visible(eraser)
  tab.press("e")
  expect tab.attribute(eraser, "r") == "20" and is_at(tab, ".eraser", 90.0, 0.0)
  point_at(tab, 45, -100)
  expect is_at(tab, ".eraser", 45.0, -100.0)
  tab.press_in(css("#board"), "shift+up")
  expect is_at(tab, ".eraser", 100.0, 0.0)
  point_at(tab, 45, 100)
  tab.pointer_down()
  point_at(tab, 60, 100)
  expect is_at(tab, ".eraser", 60.0, 100.0)
  tab.pointer_up()
  tab.press("r")
  expect not tab.is_visible(eraser)
}

test "the eraser's circle follows the finger that's rubbing, and goes when it's lifted" {
  tab = open_game()
  board = css("#board")
  draw(tab, [(0, 0), (90, 0)])
  tab.click("Eraser")
  expect not tab.is_visible(css(".eraser"))
  tab.finger_down(board, 0.0, 100.0)
  tab.finger_down(board, 200.0, 100.0, finger: 2)
  tab.finger_move(board, 250.0, 100.0, finger: 2)
  expect is_at(tab, ".eraser", 0.0, 100.0)
  tab.finger_up(finger: 2)
  tab.finger_up()
  expect not tab.is_visible(css(".eraser"))
}
