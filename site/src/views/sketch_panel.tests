import random
import test_tabs { BrowserTab, css, role }
import ../page_helpers { draw, draw_through, marks_on, open_game, point_at, roll, strokes }
import ../rules/helpers { Fives, breaks_the_pace, corners_after, path, seen_along }
import ../rules/tour { levels }

with test_tabs

// Gives the number of strokes that are shown as too quick, and whether there's a warning.
fn warned(tab: BrowserTab) -> (Int, Bool) {
  (tab.count(css(".ink.too-quick")), tab.is_visible(css(".warning")))
}

test "a quick trace of two coins is warned of while it's in the sketch, and can still be rolled" {
  set_time_limit(120s)
  tab = open_game(address: "/?puzzle=wheel-1-1-4")
  draw_through(tab, seen_along(levels[13].puzzle().path, 35.0, 35.0))
  expect warned(tab) == (1, true)
  expect tab.has_text(role(:alert), "too quick to read well")
  expect tab.has_text(role(:alert), "worth drawing again more slowly")
  tab.click("Undo")
  expect warned(tab) == (0, false)
  tab.press("ctrl+shift+z")
  expect warned(tab) == (1, true)
  tab.click("Roll the wheel")
  expect warned(tab) == (0, false)
  tab.click("Skip to the end")
  expect tab.is_visible(css(".result")) and warned(tab) == (0, false)
}

test "a slower trace of two coins has no warning" {
  set_time_limit(120s)
  tab = open_game(address: "/?puzzle=wheel-1-1-4")
  draw_through(tab, seen_along(levels[13].puzzle().path, 10.0, 10.0))
  expect warned(tab) == (0, false)
  roll(tab)
  expect marks_on(tab) == ["100", "100"]
}

test "a straight stroke may be as quick as it likes" {
  tab = open_game(address: "/?puzzle=road-3-0")
  draw(tab, List.filled_by(9, i => (100 * i - 400, 0)))
  expect warned(tab) == (0, false)
  roll(tab)
  expect marks_on(tab) == ["100", "100"]
}

test "the same V is too quick with 40 between places, but not with 5 or 20" {
  set_time_limit(120s)
  tab = open_game(address: "/?puzzle=road-3-0")
  v = path([(-160, -120), (0, 0), (120, -160)])
  for stride in [5.0, 20.0] { draw_through(tab, seen_along(v, stride, stride)) }
  expect warned(tab) == (0, false)
  draw_through(tab, seen_along(v, 40.0, 40.0))
  expect warned(tab) == (1, true) and strokes(tab) == 3
}

test "a stroke isn't called too quick until it ends" {
  tab = open_game()
  point_at(tab, 0, 0)
  tab.pointer_down()
  point_at(tab, 90, 0)
  point_at(tab, 90, 90)
  expect warned(tab) == (0, false)
  tab.pointer_up()
  expect warned(tab) == (1, true)
}

// The keys go on from the end of the sketch, so their first step here is a long one, to the frame.
test "a stroke by keyboard is never too quick, even one that starts off the board" {
  tab = open_game()
  draw(tab, [(0, 200), (0, 300)])
  for name in ["up", "up", "up", "space"] { tab.press_in(css("#board"), name) }
  expect strokes(tab) == 2 and warned(tab) == (0, false)
}

test "a stroke is warned of just if it turns by over 30 degrees beside a gap of over 20" {
  set_time_limit(120s)
  tab = open_game()
  var rng = random.new(1)
  for _ in 0..40 {
    var moves = List<(Fives, Fives)>()
    for _ in 0..2 + rng.below(2) { moves.push((rng.below(9) - 4, rng.below(9) - 4)) }
    draw(tab, corners_after(moves))
    expect (moves, warned(tab))
      == (moves, if breaks_the_pace(moves) { (1, true) } else { (0, false) })
    tab.press("ctrl+z")
  }
}

test "a warning doesn't move the board, even in a window that the panel fills" {
  tab = open_game(address: "/?puzzle=wheel-5-1-8")
  tab.resize(1280, 560)
  board = tab.bounding_box(css("#board"))
  draw(tab, [(0, 0), (90, 0), (90, 90)])
  expect warned(tab) == (1, true) and tab.bounding_box(css("#board")) == board
}

test "the four tools fit in one row, with their names and room for a finger" {
  set_time_limit(120s)
  tab = open_game()
  (width, height) = each((320, 640), (640, 320), (1280, 800))
  tab.resize(width, height)
  names = tab.texts(css(".tools button"))
  expect names == ["Nudge", "Undo", "Eraser", "Clear"]
  var edge = 0.0
  for name in names {
    box = tab.bounding_box(name)
    expect box.x > edge and box.y == tab.bounding_box("Nudge").y
    expect box.width >= 44.0 and box.height >= 44.0 and not tab.overflows_horizontally(name)
    edge = box.x + box.width
  }

  expect edge <= F64(width) and not tab.overflows_horizontally(css("html"))
}
