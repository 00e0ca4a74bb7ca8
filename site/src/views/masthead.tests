import test_tabs { css }
import ../page_helpers { draw, is_erasing, kicker, open_game, roll }
import ../rules/tour { levels }

with test_tabs

test "a link opens its puzzle, and the same link can be copied" {
  tab = open_game(address: "/?puzzle=wheel-3-1-7")
  expect tab.texts(css(".question")) == [
    "A wheel of size 1 rolls once around a fixed wheel of size 3. "
      + "The dot is three quarters of a radius past the rim. Where does it go?",
  ]
  tab.click("Copy link")
  expect tab.copied() is some(url)
    and url.starts_with("http")
    and url.ends_with("/?puzzle=wheel-3-1-7")
}

test "a surprise is a new puzzle, which a reload keeps" {
  tab = open_game()
  first = tab.texts(css(".question"))
  tab.click("Surprise me")
  dealt = tab.texts(css(".question"))
  tab.reload()
  expect dealt != first and tab.texts(css(".question")) == dealt
  tab.click("2. The axle")
  expect tab.address() == "/"
}

test "surprises stay in free play" {
  set_time_limit(120s)
  tab = open_game()
  for _ in 0..25 {
    tab.click("Surprise me")
    expect kicker(tab)[0] == "Free play"
  }
}

test "the last level leads to one that was skipped, or else to free play" {
  skipped = each(0, 1)
  tab = open_game()
  played = levels[skipped..].map(level => `"` + level.title + `":{"closeness":90,"shape":90}`)
  tab.store(:local, "progress", `{"best":{` + played.join(",") + `}}`)
  tab.click("18. The hula hoop, 3 stars")
  draw(tab, [(0, 0), (90, 0)])
  roll(tab)
  expect tab.is_visible(css(".farewell")) == (skipped == 0)
  tab.click("Next")
  expect tab.is_visible(if skipped == 0 { "Free play" } else { "Puzzle 1 of 18" })
}

test "the help lists the shortcuts, which don't reach the game while it's open" {
  tab = open_game()
  draw(tab, [(0, 0), (90, 0)])
  tab.click("Help")
  expect tab.has_text(css("dialog"), "Nudge the wheel")
  expect tab.has_text(css("dialog"), "A challenge is five puzzles with one go at each")
  expect tab.has_text(css("dialog"), "The eraser mends part of a stroke")
  expect tab.has_text(css("dialog"), "Turn the eraser on or off")
  for key in ["r", "e"] { tab.press(key) }
  tab.click("Close")
  expect tab.is_enabled("Roll the wheel") and not is_erasing(tab)
}
