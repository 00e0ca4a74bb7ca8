import test_tabs { css, wait }
import ../page_helpers {
  draw, draw_cycloid, is_at, marks_on, open_game, places_of, point_at, roll, strokes,
}

with test_tabs

test "the true curve is drawn over the guess, and then the marks appear" {
  set_time_limit(120s)
  tab = open_game()
  expect tab.is_disabled("Roll the wheel")
  draw_cycloid(tab)
  tab.double_click("Roll the wheel")
  wait(2s)
  expect not tab.is_visible(css(".mark")) and tab.count(css(".verdict")) == 0
  expect places_of(tab, ".truth").all(place => place.x < 100.0)
  wait(3s)
  curve = places_of(tab, ".ink ~ .truth").map(place => (place.x, place.y))
  expect curve.has((-200.0, 63.7)) and curve.has((200.0, 63.7)) and curve.last() == (400.0, -63.7)
  expect tab.texts(css(".mark h3")) == ["Closeness 100", "Loops and points 100"]
  expect tab.name_of(css(".headline .stars")) == "3 of 3 stars"
  expect tab.is_visible("It's a cycloid.")
}

test "a wrong guess is told what it misplaced, missed and made up" {
  tab = open_game()
  draw(tab, [(-160, -150), (-100, -40), (-40, -150)])
  draw(tab, [(0, 0), (160, 0), (160, 60), (100, 60), (100, -100)])
  roll(tab)
  expect tab.texts(css(".mark"))[1]
    == "Loops and points 16 Loops: 1 extra Sharp points: 1 misplaced, 1 missed"
  expect is_at(tab, ".is-misplaced", -200.0, 63.7, slack: 4.0)
  expect is_at(tab, ".is-missed", 200.0, 63.7, slack: 4.0)
  expect is_at(tab, ".is-extra", 130.0, 30.0, slack: 4.0)
  expect tab.count(css(".is-extra circle")) == 1 and tab.count(css(".is-missed path")) == 1
  bars = tab.bounding_boxes(css(".mark + .mark .bar, .mark + .mark .bar div"))
  expect (bars[1].width / bars[0].width).is_near(0.16, 0.005)
}

test "a speck is told that it was too little to judge, but only after the hand-in" {
  tab = open_game(address: "/?puzzle=road-3-0")
  draw(tab, [(-400, 0), (-250, 0)])
  expect not tab.screen().contains("too little")
  roll(tab)
  expect tab.texts(css(".mark"))[1] == "Loops and points 0 There was too little ink to judge."
  tab.click("Try again")
  draw(tab, [(-400, 0), (-230, 0)])
  roll(tab)
  expect marks_on(tab)[1] == "100" and not tab.screen().contains("too little")
}

test "the board gives no verdicts on a speck" {
  tab = open_game(address: "/?puzzle=ring-2-1-4")
  draw(tab, [(275, 0), (295, 0)])
  roll(tab)
  expect marks_on(tab)[1] == "0" and tab.count(css(".verdict")) == 0
}

test "a slow sketch gets the same marks as a quick one" {
  set_time_limit(120s)
  corners = [(-400, -60), (-200, 60), (0, -80), (160, 40)]
  tab = open_game()
  draw(tab, corners)
  roll(tab)
  quick = tab.texts(css(".mark"))
  tab.click("Try again")
  point_at(tab, -400, -60)
  tab.pointer_down()
  for i in 1..corners.size {
    ((x, y), (next_x, next_y)) = (corners[i - 1], corners[i])
    for part in 1..=10 {
      point_at(tab, x + (next_x - x) * part / 10, y + (next_y - y) * part / 10)
      wait(1s)
    }
  }

  tab.pointer_up()
  roll(tab)
  expect quick.size == 2 and tab.texts(css(".mark")) == quick
}

test "the sketch can't be touched up once the wheel is rolling" {
  tab = open_game()
  draw(tab, [(0, 0), (90, 0)])
  tab.click("Roll the wheel")
  draw(tab, [(0, 50), (90, 50)])
  tab.click("Skip to the end")
  draw(tab, [(0, 90), (90, 90)])
  expect strokes(tab) == 1
}

test "the wheel can be wound by hand, and trying again stops a replay and hides the answer" {
  tab = open_game()
  draw(tab, [(0, 0), (90, 0)])
  roll(tab)
  tab.click("Replay")
  wait(1s)
  tab.type("Wind the wheel", "360")
  wait(1s)
  expect is_at(tab, ".dot", -200.0, 63.7) and tab.is_visible(css(".result"))
  tab.click("Replay")
  tab.click("Try again")
  wait(6s)
  expect strokes(tab) == 0 and is_at(tab, ".dot", -400.0, -63.7)
  expect places_of(tab, ".truth").all(place => place.x < -330.0)
}

test "with reduced motion, the answer appears at once" {
  tab = open_game()
  tab.set_reduced_motion(true)
  draw(tab, [(0, 0), (90, 0)])
  tab.click("Roll the wheel")
  expect tab.is_visible(css(".result"))
}
