import test_tabs { BrowserTab, css, wait }
import ../page_helpers {
  draw, kicker, marks_on, open_game, open_prepared, places_of, play_all, roll, sample_link,
}
import ../rules/helpers { path }

with test_tabs

fn picture(number: Int) -> Text { css(".picture:nth-child({number})") }

test "the summary has five pictures and the totals, and each picture reopens its result" {
  set_time_limit(120s)
  tab = open_prepared()
  play_all(tab)
  expect tab.texts(css(".totals dt")) == ["Closeness", "Loops and points", "Stars"]
  expect tab.texts(css(".totals dd")) == ["300 of 500", "300 of 500", "9 of 15"]
  expect tab.texts(css(".picture")) == List.filled_by(5, i => {
    mark = if i % 2 == 0 { 100 } else { 0 }
    "Puzzle {i + 1} Closeness {mark} Loops and points {mark}"
  })

  expect tab.name_of(css(".picture:nth-child(3) .stars")) == "3 of 3 stars"
  expect places_of(tab, ".picture:nth-child(2) .ink") == path([(-470, -225), (-450, -225)])
  pictured = places_of(tab, ".picture:nth-child(3) .ink ~ .truth")
  tab.click(picture(3))
  expect kicker(tab) == ["Puzzle 3 of 5", "9 of 15 stars"] and marks_on(tab) == ["100", "100"]
  expect tab.is_visible("Loops: 5 found") and places_of(tab, ".truth") == pictured
  expect tab.texts(css(".actions button")) == ["Summary"]
  tab.click("Replay")
  wait(2s)
  expect tab.value("Wind the wheel").to_int() is some(step) and 0 < step < 1000
  tab.click("Summary")
  expect tab.count(css(".picture")) == 5
  tab.click("1. A spot on a tire")
  expect kicker(tab) == ["Puzzle 1 of 18", "0 of 54 stars"]
}

test "a finished challenge opens at its summary, where the shortcuts change nothing" {
  set_time_limit(120s)
  tab = open_prepared()
  play_all(tab)
  stored = tab.stored(:local, "challenges")
  tab.click(picture(2))
  tab.reload()
  for key in ["r", "n", "ctrl+z"] { tab.press(key) }
  wait(2s)
  expect tab.count(css(".picture")) == 5 and tab.stored(:local, "challenges") == stored
}

test "the summary works by keyboard" {
  set_time_limit(120s)
  tab = open_prepared()
  play_all(tab)
  expect tab.is_focused(css(".summary hgroup"))
  for key in ["tab", "tab", "enter"] { tab.press(key) }
  expect kicker(tab)[0] == "Puzzle 2 of 5" and tab.is_focused(css(".result"))
  for key in ["tab", "tab", "tab", "enter"] { tab.press(key) }
  expect tab.is_focused(css(".summary hgroup"))
}

test "the summary fits a phone either way up" {
  set_time_limit(120s)
  tab = open_prepared(address: "{sample_link}&marks={List.filled(5, "100-100").join(",")}")
  (width, height) = each((320, 640), (844, 390))
  tab.resize(width, height)
  play_all(tab)
  expect not tab.overflows_horizontally(css("html"))
  tour = tab.bounding_box(css(".tour"))
  for box in tab.bounding_boxes(css(".summary > *, .picture")) {
    expect box.width >= 140.0 and box.y + box.height <= tour.y
  }

  expect tab.bounding_box(css(".summary h2")).y >= 0.0
}

const first_friend = "{sample_link}&marks=79-100,79-100,79-100,79-100,29-100"
const my_link = "{sample_link}&marks=100-100,0-0,100-100,0-0,100-100"

fn copied_path(tab: BrowserTab) -> Text {
  tab.click("Copy link")
  url = tab.copied() else panic("nothing was copied")
  "/" + (url.cut_last('/').1 else panic("it has no path"))
}

fn friends(tab: BrowserTab) -> List<Text> { tab.texts(css(".friend")) }

test "a copied link has my marks once all five are handed in, and never a friend's" {
  set_time_limit(120s)
  tab = open_prepared(address: each(sample_link, first_friend))
  for _ in 0..4 {
    expect copied_path(tab) == sample_link
    roll(tab)
    tab.click("Next")
  }

  expect copied_path(tab) == sample_link
  tab.click("Roll the wheel")
  expect copied_path(tab) == my_link
  tab.reload()
  expect copied_path(tab) == my_link
}

test "each of a friend's pairs shows only once my own wheel has stopped" {
  set_time_limit(120s)
  tab = open_prepared(address: first_friend)
  expect tab.address() == sample_link and not tab.screen().contains("79")
  tab.click("Roll the wheel")
  wait(2s)
  expect friends(tab).is_empty() and not tab.screen().contains("79")
  wait(4s)
  expect tab.texts(css(".mark h3"))
    == ["Closeness 100 Friend 79", "Loops and points 100 Friend 100"]
  expect not tab.screen().contains("29")
  tab.click("Next")
  expect friends(tab).is_empty()
  play_all(tab, from: 2)
  expect tab.is_visible("You win, by 9 stars to 8.")
  expect friends(tab)
    == ["Friend 345", "Friend 500", "Friend 8"]
      + List<Text>.filled(4, "Friend 79 and 100")
      + ["Friend 29 and 100"]
  tab.click(picture(5))
  expect friends(tab) == ["Friend 29", "Friend 100"]
  tab.click("Surprise me")
  expect friends(tab).is_empty()
}

test "a later friend's marks replace the last, and bad ones are ignored with a notice" {
  set_time_limit(120s)
  tab = open_prepared(address: first_friend)
  play_all(tab)
  later = open_game(address: "{sample_link}&marks=90-90,79-100,79-79,50-50,29-100")
  tab.reload()
  for each_tab in [tab, later] {
    expect each_tab.texts(css(".totals dd"))
      == ["300 of 500", "Friend 327", "300 of 500", "Friend 419", "9 of 15", "Friend 9"]
    expect each_tab.is_visible("Your friend wins, by 746 to 600 in all, with 9 stars each.")
  }

  for (marks, is_bad) in [
    ("&marks=60-60,60-60,60-60,60-60,30-90", false),
    ("", false),
    ("&marks=1-1,1-1,1-1,1-1", true),
    ("&marks=1-1,1-1,101-1,1-1,1-1", true),
  ] {
    tab.visit(sample_link + marks)
    expect tab.is_visible("It's a draw, at 9 stars and 600 in all.")
    expect tab.is_visible("The marks in that link can't be read, so they've been ignored.")
      == is_bad
  }
}

fn link_with(pair: Str) -> Text { "{sample_link}&marks={List<Text>.filled(5, pair).join(",")}" }

test "opening my own link leaves a friend's marks alone, and is a draw if there are none" {
  set_time_limit(120s)
  (address, verdict) = each(
    (link_with("100-100"), "Your friend wins, by 15 stars to 0."),
    (sample_link, "It's a draw, at 0 stars and 0 in all."),
  )
  tab = open_game(address: address)
  for number in 1..=5 {
    draw(tab, [(-310, -220), (-290, -220)])
    roll(tab)
    tab.click(if number < 5 { "Next" } else { "Summary" })
  }

  expect tab.is_visible(verdict) == (address != sample_link)
  tab.visit(copied_path(tab))
  expect tab.is_visible(verdict)
  tab.reload()
  expect tab.is_visible(verdict)
  tab.visit(link_with("50-50"))
  expect tab.is_visible("Your friend wins, by 10 stars to 0.")
}
