import test_tabs { BrowserTab, css, wait }
import ../page_helpers {
  draw, kicker, open_game, open_prepared, play_all, roll, sample_link, strokes,
}
import ../rules/helpers { in_lowest_terms, sample_codes, sample_lineup }
import ../rules/link { read_code, read_lineup }
import ../rules/tour { levels }

with test_tabs

fn listed(tab: BrowserTab, part: Str) -> List<Text> {
  tab.click("Challenge")
  texts = tab.texts(css(".entry {part}"))
  tab.click("Close")
  texts
}

fn codes(tab: BrowserTab) -> List<Text> { listed(tab, "small").map(it => it.replace(" ", "")) }

fn choose(tab: BrowserTab, position: Int) {
  tab.click("Challenge")
  tab.click(css("li:nth-child({position}) .entry"))
}

fn start_new(tab: BrowserTab) {
  tab.click("Challenge")
  tab.click("New challenge")
}

test "a new challenge is kept from its start, and is nothing like the one before" {
  set_time_limit(120s)
  tab = open_game()
  expect codes(tab).is_empty()
  for _ in 0..10 { start_new(tab) }
  expect kicker(tab) == ["Puzzle 1 of 5", "0 of 15 stars"] and not tab.is_visible(css("dialog"))
  kept = codes(tab)
  expect kept.size == 10 and tab.address() == "/?challenge={kept[0]}"
  lineups = kept.filter_map(read_lineup).map(lineup => lineup.map(in_lowest_terms))
  for i in 1..10 { expect not lineups[i].any(it => lineups[i - 1].has(it)) }
}

test "the list has each one's progress and stars, but not those of a wheel that's rolling" {
  set_time_limit(120s)
  tab = open_prepared()
  tab.click("Roll the wheel")
  expect listed(tab, "> :not(small)") == ["1 of 5 handed in", "0 of 15 stars"]
  wait(6s)
  expect listed(tab, "> :not(small)") == ["1 of 5 handed in", "3 of 15 stars"]
  tab.click("Next")
  play_all(tab, from: 2)
  start_new(tab)
  expect listed(tab, "> :not(small)")
    == ["0 of 5 handed in", "0 of 15 stars", "5 of 5 handed in", "9 of 15 stars"]
  choose(tab, 2)
  expect tab.count(css(".picture")) == 5 and tab.address() == sample_link
}

test "coming back by the list gives the sketch as it was left" {
  tab = open_game(address: sample_link)
  for y in [0, 40, 80] { draw(tab, [(0, y), (90, y)]) }
  tab.click("4. A train wheel's flange")
  choose(tab, 1)
  expect strokes(tab) == 3
  tab.click("Undo")
  expect strokes(tab) == 2
}

test "the eleventh challenge drops the one that was started first, with its sketch" {
  set_time_limit(120s)
  tab = open_prepared()
  roll(tab)
  for _ in 0..9 { start_new(tab) }
  choose(tab, 10)
  expect kicker(tab)[0] == "Puzzle 2 of 5" and strokes(tab) == 1
  expect codes(tab).find(sample_codes) == 9
  start_new(tab)
  expect codes(tab).size == 10 and not codes(tab).has(sample_codes)
  expect tab.stored(:local, "challenge-sketches") == `{"sketches":[]}`
  tab.visit(sample_link)
  expect kicker(tab) == ["Puzzle 1 of 5", "0 of 15 stars"] and strokes(tab) == 0
}

test "a kept challenge whose puzzles have been damaged gets a notice" {
  tab = open_game(address: sample_link)
  stored = tab.stored(:local, "challenges") else panic("it wasn't stored")
  tab.store(:local, "challenges", stored.replace(`"reach":4`, `"reach":5`))
  tab.visit("/")
  choose(tab, 1)
  expect tab.is_visible("That challenge can't be played.") and kicker(tab)[0] == "Puzzle 1 of 18"
}

test "200 surprises are nothing like a level, or a puzzle that's waiting in a challenge" {
  set_time_limit(120s)
  tab = open_game(address: sample_link)
  banned = levels.map(level => level.arrangement) + sample_lineup()
  for _ in 0..200 {
    tab.click("Surprise me")
    dealt = read_code(tab.address().replace("/?puzzle=", "")) else panic("it isn't a puzzle")
    expect not banned.has(in_lowest_terms(dealt))
  }
}

test "the masthead and a full list fit any window" {
  set_time_limit(120s)
  tab = open_game()
  (width, height) = each((320, 640), (360, 740), (830, 700), (921, 700))
  tab.resize(width, height)
  expect not tab.overflows_horizontally(css("html")) and not tab.overflows_horizontally(css("h1"))
  expect tab.bounding_box("Help").y == tab.bounding_box("Challenge").y
  for _ in 0..10 { start_new(tab) }
  tab.click("Challenge")
  expect not tab.overflows_horizontally(css("dialog")) and tab.is_focused("New challenge")
}
