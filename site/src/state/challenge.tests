import random
import test_tabs { BrowserTab, css, role, wait }
import ../page_helpers {
  draw, draw_speck, draw_trace, kicker, marks_on, open_game, open_with_sketch, places_of, reading,
  roll, sample_link, strokes,
}
import ../rules/helpers { path, sample_codes, sample_lineup }
import ../rules/link { codes_for }
import ../rules/tour { levels }

with test_tabs

const already = "This puzzle was already handed in, in another tab. Here's the go that counts."

test "a challenge begins on its first puzzle, warns of the one go, and shows only the nudge" {
  tab = open_game(address: sample_link)
  expect kicker(tab) == ["Puzzle 1 of 5", "0 of 15 stars"] and tab.address() == sample_link
  expect tab.has_text(css(".question"), "turns 3 times along a flat road")
  expect tab.is_visible("You get one go. There's no Try again once you roll the wheel.")
  wait(5s)
  expect tab.count(css(".truth")) == 1 and tab.count(css(".tile > svg, .afterimage")) == 0
  curve = places_of(tab, ".truth")
  expect curve.size > 10 and curve.all(place => place.x < -350.0)
}

test "the marks show once the wheel stops, and then there's only the next puzzle" {
  set_time_limit(120s)
  tab = open_game(address: sample_link)
  draw_trace(tab, 0)
  tab.click("Roll the wheel")
  wait(1s)
  expect kicker(tab) == ["Puzzle 1 of 5", "0 of 15 stars"] and marks_on(tab).is_empty()
  wait(5s)
  expect kicker(tab) == ["Puzzle 1 of 5", "3 of 15 stars"] and marks_on(tab) == ["100", "100"]
  expect tab.texts(css(".actions button")) == ["Next"] and not tab.is_visible(already)
  tab.click("Replay")
  tab.click("Next")
  wait(6s)
  expect kicker(tab) == ["Puzzle 2 of 5", "3 of 15 stars"] and strokes(tab) == 0
  expect places_of(tab, ".truth").all(place => place.x < -300.0)
  tab.click("2. The axle")
  expect kicker(tab) == ["Puzzle 2 of 18", "0 of 54 stars"] and tab.address() == "/"
  expect tab.stored(:local, "progress") is none and tab.stored(:local, "sketches") is none
}

test "neither a reload nor a second tab gives another go" {
  set_time_limit(120s)
  (first, second) = (open_game(address: sample_link), open_game(address: sample_link))
  draw_speck(first)
  draw_trace(second, 0)
  first.click("Roll the wheel")
  wait(1s)
  first.reload()
  expect kicker(first) == ["Puzzle 2 of 5", "0 of 15 stars"]
  second.click("Roll the wheel")
  expect second.is_visible(already) and marks_on(second) == ["0", "0"]
  expect places_of(second, ".ink") == path([(-470, -225), (-450, -225)])
  second.click("Next")
  expect kicker(second) == ["Puzzle 2 of 5", "0 of 15 stars"]
}

test "a tab that never heard of another's hand-in can't replace it" {
  set_time_limit(120s)
  tab = open_game(address: sample_link)
  unplayed = tab.stored(:local, "challenges")
  draw_speck(tab)
  roll(tab)
  played = tab.stored(:local, "challenges")
  tab.store(:local, "challenges", unplayed)
  tab.reload()
  draw(tab, [(-400, 0), (400, 0)])
  tab.store(:local, "challenges", played, is_heard: false)
  tab.click("Roll the wheel")
  expect tab.is_visible(already) and tab.stored(:local, "challenges") == played
}

test "the same codes are the same challenge however they're spelled, but not in another order" {
  set_time_limit(120s)
  tab = open_game(address: sample_link)
  draw_speck(tab)
  roll(tab)
  tab.visit("/?challenge={codes_for(sample_lineup().reversed())}")
  expect kicker(tab)[0] == "Puzzle 1 of 5" and tab.has_text(css(".question"), "A hoop")
  tab.visit("/?challenge={sample_codes.replace(",", "%2C").replace("road-3", "road-03")}")
  expect kicker(tab)[0] == "Puzzle 2 of 5" and tab.address() == sample_link
}

test "a challenge may have a level's curve on another kind of track" {
  set_time_limit(120s)
  tab = open_with_sketch("peg-2-3-4", levels[14].puzzle().path)
  expect reading(tab) == ["no loops and 2 sharp points"]
  roll(tab)
  expect marks_on(tab) == ["100", "100"] and tab.is_visible("It's a nephroid.")
  tab.visit("/?challenge=road-3-4,hills-2-2-2,ring-5-1-7,wheel-3-1-4,peg-2-3-4")
  expect kicker(tab)[0] == "Puzzle 1 of 5"
}

fn draw_strokes(tab: BrowserTab, count: Int) {
  for y in 0..count { draw(tab, [(0, 40 * y), (90, 40 * y)]) }
}

test "a challenge keeps its own sketch, apart from free play's and another challenge's" {
  set_time_limit(120s)
  tab = open_game()
  draw_strokes(tab, 1)
  tab.visit("/?puzzle=road-3-4")
  draw_strokes(tab, 2)
  tab.visit(sample_link)
  expect strokes(tab) == 0
  draw_strokes(tab, 3)
  tab.click("4. A train wheel's flange")
  expect strokes(tab) == 0
  tab.visit(sample_link.replace("peg-2-3-2", "road-4-4"))
  expect strokes(tab) == 0
  draw_strokes(tab, 1)
  tab.visit(sample_link)
  expect strokes(tab) == 3
  tab.click("Undo")
  expect strokes(tab) == 2 and places_of(tab, ".ink + .ink") == path([(0, 40), (90, 40)])
  roll(tab)
  tab.click("1. A spot on a tire")
  expect strokes(tab) == 1
  tab.visit("/?puzzle=road-3-4")
  expect strokes(tab) == 2
  tab.visit(sample_link)
  expect kicker(tab)[0] == "Puzzle 2 of 5" and strokes(tab) == 0
}

test "a stroke that's still open stays with the challenge, when it's left for the same puzzle" {
  tab = open_game(address: sample_link)
  tab.click("Build your own")
  tab.click("Road")
  tab.type("Dot", "4")
  tab.press("escape")
  for _ in 0..3 { tab.press_in(css("#board"), "up") }
  tab.click("Build your own")
  tab.click("Play it")
  expect tab.address() == "/?puzzle=road-3-4" and strokes(tab) == 0
  tab.visit(sample_link)
  expect strokes(tab) == 1
}

test "a tab that's a puzzle behind can't touch the sketch on the next one" {
  set_time_limit(120s)
  (ahead, behind) = (open_game(address: sample_link), open_game(address: sample_link))
  draw_speck(ahead)
  roll(ahead)
  ahead.click("Next")
  draw_strokes(ahead, 2)
  draw_strokes(behind, 1)
  ahead.reload()
  expect strokes(ahead) == 2
  behind.click("Roll the wheel")
  behind.click("Next")
  expect kicker(behind)[0] == "Puzzle 2 of 5" and strokes(behind) == 2
}

test "with storage full, the player is told, and a go still counts while the page is open" {
  set_time_limit(120s)
  tab = open_game(address: sample_link)
  tab.set_storage_full(true)
  draw_speck(tab)
  expect not tab.is_visible(role(:alert))
  roll(tab)
  expect marks_on(tab) == ["0", "0"] and tab.is_visible(role(:alert))
  tab.set_storage_full(false)
  tab.click("Next")
  draw_speck(tab)
  roll(tab)
  tab.reload()
  expect kicker(tab)[0] == "Puzzle 3 of 5"
}

test "the game plays on if challenges are damaged, before a visit or during one" {
  set_time_limit(120s)
  key = each("challenges", "challenge-sketches")
  tab = open_game(address: sample_link)
  tab.store(:local, key, `{"kept":[null],"sketches":7}`)
  draw_speck(tab)
  roll(tab)
  tab.reload()
  expect kicker(tab)[0] == "Puzzle 2 of 5"
  tab.store(:local, key, `{"ke`)
  tab.reload()
  expect kicker(tab)[0] == if key == "challenges" { "Puzzle 1 of 5" } else { "Puzzle 2 of 5" }
  draw_strokes(tab, 2)
  tab.reload()
  expect strokes(tab) == 2
}

// Two keys take fewer steps than the pointer would.
fn add_stroke(tab: BrowserTab) {
  for key in ["up", "space"] { tab.press_in(css("#board"), key) }
}

// What a tab should have. A sketch is known by how many strokes it has.
data Seen { index: Int = 0, strokes: Int = 0, is_open: Bool = true }

test "however two tabs come and go, the first go counts, and the tour is left alone" {
  set_time_limit(120s)
  var rng = random.new(each(1, 2, 3, 4))
  first = open_game()
  add_stroke(first)
  roll(first)
  first.click("Try again")
  add_stroke(first)
  tour = (first.stored(:local, "progress"), first.stored(:local, "sketches"))
  first.visit(sample_link)
  tabs = [first, open_game(address: sample_link)]
  var seen = [Seen {}, Seen {}], goes = List<Int>(), draft = 0
  while goes.size < 5 {
    which = rng.below(2)
    tab = tabs[which]
    edit now = seen[which]
    move = rng.below(8)
    if move < 3 and now.is_open {
      add_stroke(tab)
      now.strokes += 1
      if now.index == goes.size { draft = now.strokes }
    } else if move < 5 and now.is_open and now.strokes > 0 {
      tab.click("Roll the wheel")
      expect tab.is_visible(already) == (now.index < goes.size)
      if now.index == goes.size {
        goes.push(now.strokes)
        draft = 0
      }

      now = Seen { index: now.index, strokes: goes[now.index], is_open: false }
    } else if move >= 5 {
      match move {
        5 => tab.reload()
        6 => tab.visit("{sample_link}&marks=1-2,3-4,5-6,7-8,9-10")
        else => {
          tab.click("2. The axle")
          tab.click("Challenge")
          tab.click(css(".entry"))
        }
      }

      now = Seen { index: goes.size, strokes: draft }
    }

    wait(2s)
    expect (kicker(tab)[0], strokes(tab)) == ("Puzzle {now.index + 1} of 5", now.strokes)
    if now.is_open { expect places_of(tab, ".truth").size <= 32 }
    expect (tab.stored(:local, "progress"), tab.stored(:local, "sketches")) == tour
  }

  first.reload()
  expect List.filled_by(5, i => first.count(css(".picture:nth-child({i + 1}) .ink"))) == goes
}
