// Which link opens what, and the notices for those that open nothing.
import test_tabs { css }
import ../page_helpers { kicker, open_game }

with test_tabs

test "a link can't get around the rule about small loops" {
  tab = open_game(address: each("/?puzzle=road-2-5", "/?puzzle=nonsense"))
  expect tab.is_visible("That link isn't a puzzle that can be played, so here's the tour.")
  expect kicker(tab)[0] == "Puzzle 1 of 18"
}

test "a link to no fair challenge gets a notice and the tour, and changes nothing" {
  codes = each(
    "road-3-4,hills-2-2-2,ring-5-1-7,wheel-3-1-4",
    "road-3-5,hills-2-2-2,ring-5-1-7,wheel-3-1-4,peg-2-3-2",
    "road-3-4,hills-2-2-2,ring-6-2-4,wheel-3-1-4,peg-2-3-2",
    "road-3-4,hills-2-2-2,ring-5-1-7,ring-2-1-1,ring-4-2-1",
    "",
    "nonsense&marks=1&puzzle=road-3-4",
  )
  tab = open_game(address: "/?challenge={codes}")
  expect tab.count(css(".toast")) == 1
  expect tab.is_visible("That link isn't a challenge that can be played, so here's the tour.")
  expect kicker(tab)[0] == "Puzzle 1 of 18" and tab.stored_keys(:local).is_empty()
}

test "a link that names both a puzzle and a challenge opens the challenge" {
  codes = "peg-2-3-2,wheel-3-1-4,ring-5-1-7,hills-2-2-2,road-3-4"
  tab = open_game(address: "/?puzzle=road-3-4&challenge={codes}")
  expect kicker(tab)[0] == "Puzzle 1 of 5" and tab.address() == "/?challenge={codes}"
  expect tab.has_text(css(".question"), "A hoop of size 3 swings 3 times around a peg of size 2.")
  expect tab.count(css(".toast")) == 0
}
