import test_tabs { BrowserTab, css, wait }
import ../page_helpers {
  draw, draw_speck, draw_trace, kicker, link_a, marks_on, open_game, places_of, roll,
}
import ../rules/helpers { codes_a, lineup_a, path }
import ../rules/link { codes_for }

with test_tabs

const already = "This puzzle was already handed in, in another tab. Here's the go that counts."

test "a challenge begins on its first puzzle, warns of the one go, and shows only the nudge" {
  tab = open_game(address: link_a)
  expect kicker(tab) == ["Puzzle 1 of 5", "0 of 15 stars"] and tab.address() == link_a
  expect tab.has_text(css(".question"), "turns 3 times along a flat road")
  expect tab.is_visible("You get one go. There's no Try again once you roll the wheel.")
  wait(5s)
  expect tab.count(css(".truth")) == 1 and tab.count(css(".tile > svg, .afterimage")) == 0
  curve = places_of(tab, ".truth")
  expect curve.size > 10 and curve.all(place => place.x < -350.0)
}

test "the marks show once the wheel stops, and then there's only the next puzzle" {
  set_time_limit(120s)
  tab = open_game(address: link_a)
  draw_trace(tab, 0)
  tab.click("Roll the wheel")
  wait(1s)
  expect kicker(tab) == ["Puzzle 1 of 5", "0 of 15 stars"] and marks_on(tab).is_empty()
  wait(5s)
  expect kicker(tab) == ["Puzzle 1 of 5", "3 of 15 stars"] and marks_on(tab) == ["100", "100"]
  expect tab.texts(css(".actions button")) == ["Next"] and not tab.is_visible(already)
  tab.click("Replay")
  tab.click("Next")
  wait(6s)
  expect kicker(tab) == ["Puzzle 2 of 5", "3 of 15 stars"] and tab.count(css(".ink")) == 0
  expect places_of(tab, ".truth").all(place => place.x < -300.0)
  tab.click("2. The axle")
  expect kicker(tab) == ["Puzzle 2 of 18", "0 of 54 stars"] and tab.address() == "/"
  expect tab.stored(:local, "progress") is none and tab.stored(:local, "sketches") is none
}

test "neither a reload nor a second tab gives another go" {
  set_time_limit(120s)
  (first, second) = (open_game(address: link_a), open_game(address: link_a))
  draw_speck(first)
  draw_trace(second, 0)
  first.click("Roll the wheel")
  wait(1s)
  first.reload()
  expect kicker(first) == ["Puzzle 2 of 5", "0 of 15 stars"]
  second.click("Roll the wheel")
  expect second.is_visible(already) and marks_on(second) == ["0", "0"]
  expect places_of(second, ".ink") == path([(-470, -225), (-450, -225)])
  second.click("Next")
  expect kicker(second) == ["Puzzle 2 of 5", "0 of 15 stars"]
}

test "a tab that never heard of another's hand-in can't replace it" {
  set_time_limit(120s)
  tab = open_game(address: link_a)
  unplayed = tab.stored(:local, "challenges")
  draw_speck(tab)
  roll(tab)
  played = tab.stored(:local, "challenges")
  tab.store(:local, "challenges", unplayed)
  tab.reload()
  draw(tab, [(-400, 0), (400, 0)])
  tab.store(:local, "challenges", played, is_heard: false)
  tab.click("Roll the wheel")
  expect tab.is_visible(already) and tab.stored(:local, "challenges") == played
}

test "any other link gets a notice and the tour, and changes nothing" {
  codes = each(
    "road-3-4,hills-2-2-2,ring-5-1-7,wheel-3-1-4",
    "road-3-5,hills-2-2-2,ring-5-1-7,wheel-3-1-4,peg-2-3-2",
    "road-3-4,hills-2-2-2,ring-6-2-4,wheel-3-1-4,peg-2-3-2",
    "road-3-4,hills-2-2-2,ring-5-1-7,ring-2-1-1,ring-4-2-1",
    "",
    "nonsense&marks=1&puzzle=road-3-4",
  )
  tab = open_game(address: "/?challenge={codes}")
  expect tab.count(css(".toast")) == 1
  expect tab.is_visible("That link isn't a challenge that can be played, so here's the tour.")
  expect kicker(tab)[0] == "Puzzle 1 of 18" and tab.stored_keys(:local).is_empty()
}

test "the same codes are the same challenge however they're spelled, but not in another order" {
  set_time_limit(120s)
  tab = open_game(address: link_a)
  draw_speck(tab)
  roll(tab)
  tab.visit("/?challenge={codes_for(lineup_a().reversed())}")
  expect kicker(tab)[0] == "Puzzle 1 of 5" and tab.has_text(css(".question"), "A hoop")
  tab.visit("/?challenge={codes_a.replace(",", "%2C").replace("road-3", "road-03")}")
  expect kicker(tab)[0] == "Puzzle 2 of 5" and tab.address() == link_a
}
