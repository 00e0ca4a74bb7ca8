// The eraser, by mouse and by finger. Rubbing by keyboard is in turtle.tests.
import json
import test_tabs { BrowserTab, css }
import ../page_helpers {
  drag_slowly, draw, draw_through, ink_along, ink_on, is_erasing, kicker, marks_on, open_game,
  open_traced, point_at, reading, roll, sample_link, strokes,
}
import ../rules/challenge_drafts { ChallengeDrafts, Turn }
import ../rules/helpers { in_fours, path, sample_lineup }
import ../rules/lineup { puzzle_at }
import ../rules/tour { levels }
import ../rules/vector { Vector }

with test_tabs

// A cut's end is rounded to whole units, and so was the ink, so it may be 2 from its place.
fn is_cut_at(end: Vector?, x: F64, y: F64) -> Bool {
  end is some(place) and place.distance_to(Vector { x, y }) <= 2.0
}

test "a tail that spoils a trace can be rubbed out" {
  set_time_limit(120s)
  tab = open_traced(1, beyond: [(400, -200)])
  expect reading(tab) == ["no loops and 3 sharp points"]
  is_mended = each(false, true)
  if is_mended {
    tab.click("Eraser")
    drag_slowly(tab, [(400, -200), (400, -82)])
    expect ink_on(tab).size == 1 and reading(tab) == ["no loops and 2 sharp points"]
  }

  roll(tab)
  expect marks_on(tab) == if is_mended { ["100", "100"] } else { ["91", "66"] }
}

fn press(tab: BrowserTab, label: Str, is_by_finger: Bool) {
  if is_by_finger { tab.tap(label) } else { tab.click(label) }
}

fn tap_board(tab: BrowserTab, x: Int, y: Int, is_by_finger: Bool) {
  if is_by_finger {
    tab.finger_down(css("#board"), F64(x), F64(y))
    tab.finger_up()
  } else {
    draw(tab, [(x, y)])
  }
}

test "a tap cuts a stroke in two as one step, and a tap on no ink isn't a step" {
  set_time_limit(120s)
  tab = open_traced(1)
  is_phone = each(false, true)
  if is_phone { tab.resize(320, 640) }
  whole = ink_on(tab)
  press(tab, "Eraser", is_phone)
  tap_board(tab, 0, -64, is_phone)
  cut = ink_on(tab)
  expect cut.size == 2
  expect is_cut_at(cut[0].last(), -20.0, -63.0) and is_cut_at(cut[1].first(), 20.0, -63.0)
  press(tab, "Undo", is_phone)
  expect ink_on(tab) == whole
  tab.press("ctrl+shift+z")
  expect ink_on(tab) == cut
  tap_board(tab, 0, -150, is_phone)
  expect ink_on(tab) == cut
  press(tab, "Undo", is_phone)
  expect ink_on(tab) == whole and is_erasing(tab)
}

test "half of a curve can be rubbed out and drawn again" {
  set_time_limit(4m)
  tab = open_traced(4)
  curve = levels[3].puzzle().path
  tab.click("Eraser")
  draw_through(tab, in_fours(curve[curve.size / 2..]))
  left = ink_on(tab)
  expect left.size == 1 and is_cut_at(left[0].last(), -20.0, -95.0)
  expect reading(tab) == ["1 loop and no sharp points"]
  tab.click("Eraser")
  from = curve.find_where(place => place.x >= -20.0) else panic("it crosses the board")
  draw_through(tab, in_fours(curve[from..]))
  expect reading(tab) == ["2 loops and no sharp points"]
  roll(tab)
  expect marks_on(tab) == ["100", "100"]
}

test "in a challenge, one rub takes two strokes, and the eraser is off on the next puzzle" {
  set_time_limit(120s)
  lines = [path([(-100, -180), (-10, -180)]), path([(10, -180), (100, -180)])]
  var drafts = ChallengeDrafts {}
  sketch = (lines[..] + [puzzle_at(sample_lineup(), 0).path]).map(route => ink_along(route))
  drafts.keep(Turn { lineup: sample_lineup(), index: 0 }, sketch)
  tab = open_game()
  tab.store(:local, "challenge-sketches", json.encode(drafts))
  tab.visit(sample_link)
  before = ink_on(tab)
  tab.click("Eraser")
  drag_slowly(tab, [(-100, -180), (100, -180)])
  expect ink_on(tab) == [before[2]]
  tab.click("Undo")
  expect ink_on(tab) == before
  tab.press("ctrl+shift+z")
  expect is_erasing(tab)
  roll(tab)
  expect marks_on(tab) == ["100", "100"]
  tab.click("Next")
  expect kicker(tab)[0] == "Puzzle 2 of 5" and not is_erasing(tab)
  drag_slowly(tab, [(0, -180), (20, -180)])
  expect ink_on(tab) == [path([(0, -180), (20, -180)])]
}

test "the eraser can't be on while the sketch is blank, and the rest of its rub draws nothing" {
  set_time_limit(120s)
  tab = open_game(address: "/?puzzle=road-3-0")
  tab.press("e")
  expect tab.is_disabled("Eraser") and not is_erasing(tab)
  drag_slowly(tab, [(-100, 0), (100, 0)])
  tab.press("e")
  expect is_erasing(tab)
  drag_slowly(tab, [(-100, 0), (100, 0)])
  expect ink_on(tab).is_empty() and not is_erasing(tab) and tab.is_disabled("Roll the wheel")
  tab.click("Undo")
  expect ink_on(tab) == [path([(-100, 0), (100, 0)])] and not is_erasing(tab)
}

// This is in one move, which is quick to test.
fn open_with_line(address: Str = "/") -> BrowserTab {
  tab = open_game(address: address)
  draw(tab, [(-100, 0), (100, 0)])
  tab.press("e")
  tab
}

// Gives the place across the board where each stroke begins and ends.
fn spans(tab: BrowserTab) -> List<(F64, F64)> {
  ink_on(tab).map(places => (places[0].x, places[places.size - 1].x))
}

// A place that's between two units leaves no doubt about which side of the reach an end is on.
fn start_rub(tab: BrowserTab) {
  tab.point_at(css("#board"), 100.5, 0.0)
  tab.pointer_down()
  tab.point_at(css("#board"), 70.5, 0.0)
}

test "the ink goes during a rub, and whatever interrupts the rub keeps what it took" {
  set_time_limit(120s)
  tab = open_with_line()
  start_rub(tab)
  expect spans(tab) == [(-100.0, 50.0)]
  match each("key", "focus", "roll", "reload") {
    "key" => tab.press("e")
    "focus" => tab.focus("Help")
    "roll" => tab.press("r")
    else => tab.reload()
  }

  point_at(tab, 0, 0)
  expect spans(tab) == [(-100.0, 50.0)]
}

test "a rub that only shortens a stroke is kept, and so is undoing it" {
  set_time_limit(120s)
  address = each("/", "/?puzzle=road-2-0", sample_link)
  tab = open_with_line(address: address)
  start_rub(tab)
  tab.pointer_up()
  expect spans(open_game(address: address)) == [(-100.0, 50.0)]
  tab.click("Undo")
  tab.reload()
  expect spans(tab) == [(-100.0, 100.0)] and not is_erasing(tab)
}

test "after a reload, Undo takes a rub's pieces off one at a time" {
  set_time_limit(120s)
  tab = open_with_line(address: "/?puzzle=road-3-0")
  draw_through(tab, [Vector { x: 0.5 }])
  tab.reload()
  expect spans(tab) == [(-100.0, -20.0), (21.0, 100.0)]
  tab.click("Undo")
  expect spans(tab) == [(-100.0, -20.0)]
  tab.click("Undo")
  expect strokes(tab) == 0
}

test "a rub that touches no ink doesn't replace what another tab has kept" {
  tab = open_with_line()
  draw(open_game(), [(0, 50), (90, 50)])
  draw(tab, [(0, -100), (90, -100)])
  tab.reload()
  expect spans(tab) == [(-100.0, 100.0), (0.0, 90.0)]
}

test "a second finger rubs nothing, and an interrupted rub is one step" {
  tab = open_with_line()
  board = css("#board")
  tab.finger_down(board, 100.5, 0.0)
  tab.finger_down(board, -100.0, 0.0, finger: 2)
  tab.finger_move(board, -50.0, 0.0, finger: 2)
  tab.finger_up(finger: 2)
  tab.finger_move(board, 70.5, 0.0)
  tab.cancel_touch()
  expect spans(tab) == [(-100.0, 50.0)]
  tab.click("Undo")
  expect spans(tab) == [(-100.0, 100.0)]
}

test "the eraser is off on a puzzle that comes up with a kept sketch" {
  tab = open_with_line()
  tab.click("2. The axle")
  draw(tab, [(0, 50), (90, 50)])
  tab.click("Eraser")
  expect is_erasing(tab)
  tab.click("1. A spot on a tire")
  expect spans(tab) == [(-100.0, 100.0)] and not is_erasing(tab)
}

test "rubbing out the turn that was too quick ends its warning, and rubbing elsewhere doesn't" {
  tab = open_game()
  draw(tab, [(-160, -120), (0, 0), (120, -160)])
  tab.press("e")
  draw(tab, [(-80, -60)])
  expect tab.count(css(".ink.too-quick")) == 1 and tab.is_visible(css(".warning"))
  draw(tab, [(0, 0)])
  expect strokes(tab) == 3 and not tab.is_visible(css(".warning"))
}

test "the eraser isn't held at the edge, so it can reach a kept sketch's ink beyond it" {
  set_time_limit(120s)
  tab = open_traced(2, beyond: [(700, 0)])
  tab.click("Eraser")
  draw_through(tab, path([(420, 0), (700, 0)]).map(place => place + Vector { x: 0.5 }))
  expect spans(tab) == [(-400.0, 400.0)]
}
