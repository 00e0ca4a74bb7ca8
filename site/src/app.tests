import test_tabs { css, wait }
import ./page_helpers { draw, is_at, open_game, places_of, roll, strokes }

with test_tabs

// The first wheel turns twice in 800 units, so its radius is 63.7.
test "the wheel is nudged a twelfth of a turn, and rolls back to leave just that much of the curve" {
  tab = open_game()
  expect is_at(tab, ".dot", -400.0, -63.7) and is_at(tab, ".finish", 400.0, 0.0)
  wait(1200ms)
  expect not is_at(tab, ".dot", -400.0, -63.7)
  wait(3s)
  expect is_at(tab, ".dot", -400.0, -63.7) and is_at(tab, ".wheel", -400.0, 0.0)
  expect places_of(tab, ".truth").last().map(end => (end.x, end.y)) == (-334.8, -55.1)
}

test "the page fits a phone either way up, and the board holds still while it's played" {
  tab = open_game()
  (width, height) = each((360, 740), (844, 390))
  tab.resize(width, height)
  board = tab.bounding_box(css("#board"))
  draw(tab, [(0, 0), (90, 0)])
  expect tab.bounding_box(css("#board")) == board and board.y + board.height <= F64(height)
  draw(tab, [(0, 50), (90, 50), (90, 140)])
  expect tab.is_visible(css(".warning")) and tab.bounding_box(css("#board")) == board
  roll(tab)
  expect tab.bounding_box(css("#board")) == board
  expect not tab.overflows_horizontally(css("html"))
}

test "random clicks and keys after a round never break the page" {
  set_time_limit(120s)
  tab = open_game()
  draw(tab, [(0, 0), (90, 0)])
  roll(tab)
  tab.run_random_steps(60)
}

test "Nudge moves the wheel again, and leaves the sketch alone" {
  tab = open_game()
  draw(tab, [(0, 0), (90, 0)])
  wait(4s)
  if each(true, false) { tab.click("Nudge") } else { tab.press("n") }
  wait(800ms)
  expect not is_at(tab, ".dot", -400.0, -63.7) and strokes(tab) == 1
}

test "a ring and its wheel are drawn to their ratio, and the wheel turns the right way" {
  tab = open_game(address: "/?puzzle=ring-5-2-4")
  expect tab.attribute(css(".track:not(.notches)"), "r") == "295"
  expect tab.attribute(css(".tire"), "r") == "118"
  draw(tab, [(0, 0), (90, 0)])
  roll(tab)
  curve = places_of(tab, ".truth")
  expect curve.size > 100 and curve.first() == curve.last()

  // A quarter of a lap unrolls 225 degrees of the wheel, and the ring's bend takes back 90.
  tab.type("Wind the wheel", "900")
  expect is_at(tab, ".wheel", 177.0, 0.0)
  expect tab.attribute(css(".wheel"), "transform") is some(text)
    and text.ends_with("rotate(135.00)")
}
