import test_tabs { css, wait }
import ../page_helpers { kicker, marks_on, open_prepared, places_of, play_all }
import ../rules/helpers { path }

with test_tabs

fn picture(number: Int) -> Text { css(".picture:nth-child({number})") }

test "the summary has five pictures and the totals, and each picture reopens its result" {
  set_time_limit(120s)
  tab = open_prepared()
  play_all(tab)
  expect tab.texts(css(".totals dt")) == ["Closeness", "Loops and points", "Stars"]
  expect tab.texts(css(".totals dd")) == ["300 of 500", "300 of 500", "9 of 15"]
  expect tab.texts(css(".picture")) == List.filled_by(5, i => {
    mark = if i % 2 == 0 { 100 } else { 0 }
    "Puzzle {i + 1} Closeness {mark} Loops and points {mark}"
  })

  expect tab.name_of(css(".picture:nth-child(3) .stars")) == "3 of 3 stars"
  expect places_of(tab, ".picture:nth-child(2) .ink") == path([(-470, -225), (-450, -225)])
  pictured = places_of(tab, ".picture:nth-child(3) .ink ~ .truth")
  tab.click(picture(3))
  expect kicker(tab) == ["Puzzle 3 of 5", "9 of 15 stars"] and marks_on(tab) == ["100", "100"]
  expect tab.is_visible("Loops: 5 found") and places_of(tab, ".truth") == pictured
  expect tab.texts(css(".actions button")) == ["Summary"]
  tab.click("Replay")
  wait(2s)
  expect tab.value("Wind the wheel").to_int() is some(step) and 0 < step < 1000
  tab.click("Summary")
  expect tab.count(css(".picture")) == 5
  tab.click("1. A spot on a tire")
  expect kicker(tab) == ["Puzzle 1 of 18", "0 of 54 stars"]
}

test "a finished challenge opens at its summary, where the shortcuts change nothing" {
  set_time_limit(120s)
  tab = open_prepared()
  play_all(tab)
  stored = tab.stored(:local, "challenges")
  tab.click(picture(2))
  tab.reload()
  for key in ["r", "n", "ctrl+z"] { tab.press(key) }
  wait(2s)
  expect tab.count(css(".picture")) == 5 and tab.stored(:local, "challenges") == stored
}

test "the summary works by keyboard" {
  set_time_limit(120s)
  tab = open_prepared()
  play_all(tab)
  expect tab.is_focused(css(".summary hgroup"))
  for key in ["tab", "tab", "enter"] { tab.press(key) }
  expect kicker(tab)[0] == "Puzzle 2 of 5" and tab.is_focused(css(".result"))
  for key in ["tab", "tab", "tab", "enter"] { tab.press(key) }
  expect tab.is_focused(css(".summary hgroup"))
}

test "the summary fits a phone either way up" {
  set_time_limit(120s)
  tab = open_prepared()
  (width, height) = each((320, 640), (844, 390))
  tab.resize(width, height)
  play_all(tab)
  expect not tab.overflows_horizontally(css("html"))
  tour = tab.bounding_box(css(".tour"))
  for box in tab.bounding_boxes(css(".summary > *, .picture")) {
    expect box.width >= 140.0 and box.y + box.height <= tour.y
  }

  expect tab.bounding_box(css(".summary h2")).y >= 0.0
}
