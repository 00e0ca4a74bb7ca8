import test_tabs { BrowserTab, css, role }
import ../page_helpers { draw, draw_through, open_game, point_at, roll }
import ../rules/helpers { path, seen_along }
import ../rules/tour { levels }

with test_tabs

// Gives the number of strokes that are shown as too quick, and whether there's a warning.
fn warned(tab: BrowserTab) -> (Int, Bool) {
  (tab.count(css(".ink.too-quick")), tab.is_visible(css(".warning")))
}

test "a quick trace of two coins is warned of while it's in the sketch, and can still be rolled" {
  set_time_limit(120s)
  tab = open_game(address: "/?puzzle=wheel-1-1-4")
  draw_through(tab, seen_along(levels[13].puzzle().path, 35.0, 35.0))
  expect warned(tab) == (1, true)
  expect tab.has_text(role(:alert), "too quick to read well")
  expect tab.has_text(role(:alert), "worth drawing again more slowly")
  tab.click("Undo")
  expect warned(tab) == (0, false)
  tab.press("ctrl+shift+z")
  expect warned(tab) == (1, true)
  tab.click("Roll the wheel")
  expect warned(tab) == (0, false)
  tab.click("Skip to the end")
  expect tab.is_visible(css(".result")) and warned(tab) == (0, false)
}

test "a slower trace of two coins has no warning" {
  set_time_limit(120s)
  tab = open_game(address: "/?puzzle=wheel-1-1-4")
  draw_through(tab, seen_along(levels[13].puzzle().path, 10.0, 10.0))
  expect warned(tab) == (0, false)
  roll(tab)
  expect tab.texts(css(".mark b")) == ["100", "100"]
}

test "a straight stroke may be as quick as it likes" {
  tab = open_game(address: "/?puzzle=road-3-0")
  draw(tab, List.filled_by(9, i => (100 * i - 400, 0)))
  expect warned(tab) == (0, false)
  roll(tab)
  expect tab.texts(css(".mark b")) == ["100", "100"]
}

test "the same V is too quick with 40 between places, but not with 5 or 20" {
  set_time_limit(120s)
  tab = open_game(address: "/?puzzle=road-3-0")
  v = path([(-160, -120), (0, 0), (120, -160)])
  for stride in [5.0, 20.0] { draw_through(tab, seen_along(v, stride, stride)) }
  expect warned(tab) == (0, false)
  draw_through(tab, seen_along(v, 40.0, 40.0))
  expect warned(tab) == (1, true) and tab.count(css(".ink")) == 3
}

test "a stroke isn't called too quick until it ends" {
  tab = open_game()
  point_at(tab, 0, 0)
  tab.pointer_down()
  point_at(tab, 90, 0)
  point_at(tab, 90, 90)
  expect warned(tab) == (0, false)
  tab.pointer_up()
  expect warned(tab) == (1, true)
}

// The keys go on from the end of the sketch, so their first step here is a long one, to the frame.
test "a stroke by keyboard is never too quick, even one that starts off the board" {
  tab = open_game()
  draw(tab, [(0, 200), (0, 300)])
  for name in ["up", "up", "up", "space"] { tab.press_in(css("#board"), name) }
  expect tab.count(css(".ink")) == 2 and warned(tab) == (0, false)
}

// Moves are in fives, so that many are pauses, or just 20 long, or in line with the last.
type Fives = Int where -6 <= it <= 6
type Moves = List<(Fives, Fives)> where it.size <= 5

// The rule, in whole numbers. The cosine of 30 degrees is the square root of three quarters.
fn is_too_quick(moves: [(Fives, Fives)]) -> Bool {
  steps = moves.filter(move => move != (0, 0)).map(((x, y)) => (5 * x, 5 * y))
  any i in 1..steps.size {
    ((ax, ay), (bx, by)) = (steps[i - 1], steps[i])
    (a_squared, b_squared, dot) = (ax * ax + ay * ay, bx * bx + by * by, ax * bx + ay * by)
    max(a_squared, b_squared) > 20 * 20 and (dot < 0 or 4 * dot * dot < 3 * a_squared * b_squared)
  }
}

test "any stroke is warned of just if it turns by over 30 degrees beside a gap of over 20" (
  moves: Moves,
) {
  set_time_limit(120s)
  var corners: List<(Int, Int)> = [(0, 0)]
  for i, (x, y) in moves { corners.push((corners[i].0 + 5 * x, corners[i].1 + 5 * y)) }
  tab = open_game()
  draw(tab, corners)
  expect warned(tab) == if is_too_quick(moves) { (1, true) } else { (0, false) }
}
