import test_tabs { BrowserTab, css, wait }
import ../page_helpers {
  draw, ink_on, is_at, is_erasing, marks_on, open_game, places_of, point_at, strokes,
}
import ../rules/helpers { path }

with test_tabs

fn press_often(tab: BrowserTab, name: Str, times: Int) {
  for _ in 0..times { tab.press_in(css("#board"), name) }
}

test "a round can be played by keyboard alone" {
  set_time_limit(120s)
  tab = open_game(address: "/?puzzle=road-3-0")
  press_often(tab, "up", 80)
  tab.press("r")
  tab.press("enter")
  expect marks_on(tab) == ["100", "100"]
  expect tab.is_focused(css(".result"))
}

test "the keys steer, skip ahead and end a stroke" {
  tab = open_game()
  press_often(tab, "shift+up", 2)
  press_often(tab, "up", 5)
  press_often(tab, "right", 7)
  press_often(tab, "left", 1)
  press_often(tab, "up", 5)
  tab.press("space")
  expect places_of(tab, ".ink") == path([(-380, -64), (-330, -64), (-330, -14)])
  expect tab.texts(css(".reading")) == ["Your sketch has no loops and 1 sharp point."]
}

test "after an undo or a redo, the keys go on from the end of the sketch" {
  tab = open_game()
  press_often(tab, "up", 5)
  tab.press("ctrl+z")
  press_often(tab, "left", 1)
  expect strokes(tab) == 0 and is_at(tab, ".nib", -400.0, -63.7)
  tab.press("ctrl+shift+z")
  press_often(tab, "left", 1)
  expect strokes(tab) == 1 and is_at(tab, ".nib", -350.0, -64.0)
}

test "a pointer can take over from the keyboard" {
  tab = open_game()
  press_often(tab, "up", 5)
  draw(tab, [(0, 0), (90, 0)])
  expect strokes(tab) == 2
}

test "rolling in the middle of a stroke keeps it, and then no key or move can disturb the round" {
  tab = open_game()
  point_at(tab, 0, 0)
  tab.pointer_down()
  point_at(tab, 90, 0)
  tab.press("r")
  point_at(tab, 90, 90)
  tab.pointer_up()
  for name in ["ctrl+z", "n", "r", "up"] { press_often(tab, name, 1) }
  wait(6s)
  tab.press("n")
  wait(2s)
  expect places_of(tab, ".ink") == path([(0, 0), (90, 0)])
  expect is_at(tab, ".dot", 400.0, -63.7)
}

test "the up arrow rubs where it would have drawn, as one step" {
  tab = open_game()
  press_often(tab, "up", 10)
  if each(true, false) { tab.press("space") }
  tab.press("e")
  press_often(tab, "left", 12)
  press_often(tab, "up", 3)
  tab.press("space")
  expect ink_on(tab) == [path([(-400, -64), (-350, -64)])]
  tab.press("ctrl+z")
  expect ink_on(tab) == [path([(-400, -64), (-300, -64)])]
}

test "Shift moves the eraser without rubbing, and the keys go on from where a rub ended" {
  tab = open_game()
  press_often(tab, "up", 20)
  tab.press("e")
  press_often(tab, "left", 12)
  press_often(tab, "up", 1)
  press_often(tab, "shift+up", 9)
  press_often(tab, "up", 1)
  tab.press("space")
  expect ink_on(tab) == [path([(-400, -64), (-330, -64)]), path([(-280, -64), (-230, -64)])]
  expect is_at(tab, ".nib", -310.0, -63.7)
  tab.press("ctrl+z")
  expect ink_on(tab) == [path([(-400, -64), (-230, -64)])]
}

test "a rub by keyboard draws nothing after the last of the ink, and then turns the eraser off" {
  tab = open_game()
  press_often(tab, "up", 3)
  tab.press("e")
  press_often(tab, "left", 12)
  press_often(tab, "up", 6)
  tab.press(each("space", "e", "r"))
  expect ink_on(tab).is_empty() and not is_erasing(tab) and tab.is_disabled("Roll the wheel")
}

test "holding E down turns the eraser on just once" {
  tab = open_game()
  press_often(tab, "up", 3)
  tab.key_down("e")
  tab.key_repeat("e")
  tab.key_up("e")
  expect is_erasing(tab)
}
