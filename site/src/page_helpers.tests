// What the tests of the page share: ways to play it, and to read back what it shows.
import json
import math { tau }
import test_tabs { BrowserTab, css, open_blank_tab }
import ./rules/challenge_drafts { ChallengeDrafts, Turn }
import ./rules/drafts { Drafts }
import ./rules/helpers { in_fours, path, sample_codes, sample_lineup, seen_along, stroke_along }
import ./rules/ink { Ink }
import ./rules/lineup { puzzle_at }
import ./rules/link
import ./rules/tour { levels }
import ./rules/vector { Vector }

// Fewer frames make the long rolls quick to test.
pub fn open_game(address: Str = "/") -> BrowserTab {
  tab = open_blank_tab()
  tab.visit(address)
  tab.set_frame_rate(5)
  tab
}

fn read_pair(text: Str) -> Vector {
  [x, y] = text.words().list().filter_map(word => word.to_float()) else panic("it isn't a pair")
  Vector { x, y }
}

// The places that a <path> goes through.
pub fn places_of(tab: BrowserTab, selector: Str) -> List<Vector> {
  commands = tab.attribute(css(selector), "d") else panic("it isn't a path")
  commands.replace("M", "").split('L').list().map(pair => read_pair(pair))
}

// Whether an element's transform puts it within `slack` of a place.
pub fn is_at(tab: BrowserTab, selector: Str, x: F64, y: F64, slack: F64 = 0.2) -> Bool {
  transform = tab.attribute(css(selector), "transform") else panic("it has no transform")
  read_pair(transform.replace("translate(", "").cut(')').0).distance_to(Vector { x, y }) <= slack
}

// How many strokes are on the board.
pub fn strokes(tab: BrowserTab) -> Int { tab.count(css(".ink")) }

// The places of each stroke on the board.
pub fn ink_on(tab: BrowserTab) -> List<List<Vector>> {
  List.filled_by(strokes(tab), i => places_of(tab, "#board > :nth-child({i + 1} of .ink)"))
}

// The loops and sharp points that the page says it sees in the sketch.
pub fn reading(tab: BrowserTab) -> List<Text> { tab.texts(css(".reading strong")) }

// The line above the title: which puzzle this is, and then the stars so far.
pub fn kicker(tab: BrowserTab) -> List<Text> { tab.texts(css(".kicker span")) }

// Closeness, and then loops and points.
pub fn marks_on(tab: BrowserTab) -> List<Text> { tab.texts(css(".mark b")) }

pub fn is_erasing(tab: BrowserTab) -> Bool { tab.attribute("Eraser", "aria-pressed") == "true" }

pub fn point_at(tab: BrowserTab, x: Int, y: Int) { tab.point_at(css("#board"), F64(x), F64(y)) }

pub fn draw_through(tab: BrowserTab, places: [Vector]) {
  for i, place in places {
    tab.point_at(css("#board"), place.x, place.y)
    if i == 0 { tab.pointer_down() }
  }

  tab.pointer_up()
}

// Goes from each corner to the next in one move.
pub fn draw(tab: BrowserTab, corners: [(Int, Int)]) { draw_through(tab, path(corners)) }

// Goes the same way unhurried, which takes longer to test.
pub fn drag_slowly(tab: BrowserTab, corners: [(Int, Int)]) {
  draw_through(tab, in_fours(path(corners)))
}

// Draws the first puzzle's two arches, from the textbook's formula.
pub fn draw_cycloid(tab: BrowserTab) {
  draw(tab, List.filled_by(25, i => {
    t = tau * F64(i) / 12.0
    ((63.66 * (t + t.sin()) - 400.0).to_int_clamped(), (-63.66 * t.cos()).to_int_clamped())
  }))
}

pub fn ink_along(route: [Vector]) -> Ink { Ink { stroke: stroke_along(in_fours(route)) } }

// Moving the pointer along a whole curve is slow, so this opens a puzzle with a route as its kept
// sketch.
pub fn open_with_sketch(code: Str, route: [Vector]) -> BrowserTab {
  var drafts = Drafts {}
  drafts.keep(link.read_code(code) else panic("it isn't a code"), [ink_along(route)])
  tab = open_game()
  tab.store(:local, "sketches", json.encode(drafts))
  tab.visit("/?puzzle={code}")
  tab
}

// Opens a level with its trace, which may go on through some more corners.
pub fn open_traced(number: Int, beyond: List<(Int, Int)> = []) -> BrowserTab {
  level = levels[number - 1]
  open_with_sketch(link.code_for(level.arrangement), level.puzzle().path + path(beyond))
}

pub fn roll(tab: BrowserTab) {
  tab.click("Roll the wheel")
  tab.click("Skip to the end")
}

pub const sample_link = "/?challenge={sample_codes}"

// This follows the true curve of one of the sample challenge's puzzles.
fn trace_of(index: Int) -> List<Vector> {
  seen_along(puzzle_at(sample_lineup(), index).path, 6.0, 6.0)
}

// This is in the board's top left corner.
fn speck(is_closed: Bool) -> List<Vector> {
  path(if is_closed { [(-310, -310), (-290, -310)] } else { [(-470, -225), (-450, -225)] })
}

pub fn draw_trace(tab: BrowserTab, index: Int) { draw_through(tab, trace_of(index)) }

pub fn draw_speck(tab: BrowserTab) {
  draw_through(tab, speck(tab.count(css(".stage.closed")) > 0))
}

// Moving the pointer along a whole curve takes up to half a minute. So this stores the sample
// challenge's unfinished sketches: a trace, a speck, a trace, a speck and a trace. Each trace earns
// full marks, and each speck earns nothing.
fn leave_sketches(tab: BrowserTab) {
  var drafts = ChallengeDrafts {}
  for index, arrangement in sample_lineup() {
    places = if index % 2 == 0 { trace_of(index) } else { speck(arrangement.track.is_closed()) }
    drafts.keep(Turn { lineup: sample_lineup(), index }, [Ink { stroke: stroke_along(places) }])
  }

  tab.store(:local, "challenge-sketches", json.encode(drafts))
}

// Opening a challenge forgets all of its sketches but the first, so they're stored again after it.
pub fn open_prepared(address: Str = sample_link) -> BrowserTab {
  tab = open_game()
  leave_sketches(tab)
  tab.visit(address)
  leave_sketches(tab)
  tab
}

// Hands in the prepared sketches from one puzzle on, and goes to the summary.
pub fn play_all(tab: BrowserTab, from: Int = 1) {
  for number in from..=5 {
    expect kicker(tab)[0] == "Puzzle {number} of 5"
    roll(tab)
    next = if number < 5 { "Next" } else { "Summary" }
    expect tab.texts(css(".actions button")) == [next]
    tab.click(next)
  }
}
