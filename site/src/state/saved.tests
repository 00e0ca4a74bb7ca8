import random
import test_tabs { BrowserTab, css, wait }
import ../page_helpers { draw, draw_cycloid, ink_on, marks_on, open_game, places_of, roll, strokes }
import ../rules/helpers { path }

with test_tabs

test "each level keeps its sketch, and so does a surprise, even after a reload" {
  set_time_limit(120s)
  tab = open_game()
  draw(tab, [(0, 0), (90, 0)])
  draw(tab, [(0, 50), (90, 50)])
  tab.click("4. A train wheel's flange")
  expect strokes(tab) == 0
  draw(tab, [(0, 100), (90, 100)])
  tab.click("Surprise me")
  draw(tab, [(0, 150), (90, 150)])
  tab.reload()
  expect places_of(tab, ".ink") == path([(0, 150), (90, 150)])
  tab.click("4. A train wheel's flange")
  expect places_of(tab, ".ink") == path([(0, 100), (90, 100)])
  tab.click("1. A spot on a tire")
  expect strokes(tab) == 2
  tab.click("Undo")
  expect places_of(tab, ".ink") == path([(0, 0), (90, 0)])
  tab.reload()
  expect places_of(tab, ".ink") == path([(0, 0), (90, 0)])
}

test "a sketch isn't kept once it's handed in, or cleared" {
  set_time_limit(120s)
  tab = open_game()
  draw_cycloid(tab)
  tab.click("Roll the wheel")
  wait(1s)
  tab.reload()
  tab.click("1. A spot on a tire, 3 stars")
  expect strokes(tab) == 0
  tab.click("2. The axle")
  draw(tab, [(0, 0), (90, 0)])
  tab.click("Clear")
  tab.click("3. A reflector on a spoke")
  tab.click("2. The axle")
  expect strokes(tab) == 0
}

test "a kept sketch outlasts the page, with its warning and the marks that it would have earned" {
  set_time_limit(120s)
  tab = open_game()
  corners = [(-400, -60), (-200, 60), (0, -80), (160, 40)]
  draw(tab, corners)
  roll(tab)
  marks = tab.texts(css(".mark"))
  tab.click("Try again")
  expect strokes(tab) == 0
  draw(tab, corners)
  tab.close()
  later = open_game(address: "/?puzzle=road-2-4")
  expect later.count(css(".ink.too-quick")) == 1 and later.is_visible(css(".warning"))
  roll(later)
  expect later.texts(css(".mark")) == marks
}

// A whole sketch by keyboard can be one stroke.
test "a stroke that's still being drawn by keyboard outlasts a reload" {
  tab = open_game()
  for _ in 0..3 { tab.press_in(css("#board"), "up") }
  tab.reload()
  expect strokes(tab) == 1 and places_of(tab, ".ink") == path([(-400, -64), (-370, -64)])
}

// The first two are levels. The third is the second in other sizes, which makes it another puzzle.
const codes: List<Text> = ["road-2-4", "ring-2-1-4", "ring-4-2-4", "road-2-0"]

// A stroke is known by how far down the board it is.
fn heights(tab: BrowserTab) -> List<Int> { ink_on(tab).map(places => places[0].y.to_int_clamped()) }

test "however the player comes and goes, the board has just what was left on that puzzle" {
  set_time_limit(120s)
  var rng = random.new(each(1, 2, 3))
  var kept: List<List<Int>> = List.filled(codes.size, [])
  var at = 0
  tab = open_game()
  for step in 0..40 {
    match rng.below(10) {
      0..=3 => {
        draw(tab, [(0, step), (90, step)])
        kept[at].push(step)
        if at >= 2 { kept[5 - at].clear() }
      }
      4 => if kept[at].pop() is not none { tab.click("Undo") }
      5 => if not kept[at].is_empty() {
        roll(tab)
        kept[at].clear()
        if rng.chance(0.5) { tab.click("Try again") } else { tab.visit("/?puzzle={codes[at]}") }
      }
      6 => {
        at = rng.below(2)
        tab.click(
          css(if at == 0 { "[data-tip='A spot on a tire']" } else { "[data-tip='Two to one']" })
        )
      }
      else => {
        at = rng.below(codes.size)
        tab.visit("/?puzzle={codes[at]}")
      }
    }

    expect (step, heights(tab)) == (step, kept[at])
  }
}

test "with storage full, a sketch lasts while the page does, and the game plays on" {
  tab = open_game()
  tab.set_storage_full(true)
  draw(tab, [(0, 0), (90, 0)])
  tab.click("2. The axle")
  draw(tab, [(-400, 0), (400, 0)])
  roll(tab)
  expect marks_on(tab) == ["100", "100"]
  tab.click("1. A spot on a tire")
  expect heights(tab) == [0]
}

test "damaged sketches leave the board blank, and new ones are kept" {
  set_time_limit(120s)
  tab = open_game()
  draw(tab, [(0, 0), (90, 0)])
  good = tab.stored(:local, "sketches") else panic("it wasn't stored")
  for damaged in [good.first_bytes(good.size / 2), good.replace("90", "90000"), "", "[null]"] {
    tab.store(:local, "sketches", damaged)
    tab.reload()
    expect strokes(tab) == 0
    draw(tab, [(0, 50), (90, 50)])
    tab.reload()
    expect heights(tab) == [50]
  }
}

test "two tabs keep their own sketches, and one that draws nothing loses nothing" {
  set_time_limit(120s)
  (first, second, idle) = (open_game(), open_game(address: "/?puzzle=road-3-0"), open_game())
  for y in [10, 20] {
    draw(first, [(0, y), (90, y)])
    draw(second, [(0, -y), (90, -y)])
  }

  idle.press("ctrl+z")
  idle.click("2. The axle")
  expect heights(idle) == [-10, -20]
  idle.click("1. A spot on a tire")
  expect heights(idle) == [10, 20]
}

test "a puzzle that's built again has its sketch, though another was looked at in between" {
  tab = open_game()
  tab.click("Build your own")
  tab.click("Play it")
  draw(tab, [(0, 30), (90, 30)])
  tab.click("Surprise me")
  expect strokes(tab) == 0
  tab.click("Build your own")
  tab.click("Play it")
  expect heights(tab) == [30]
}
