import math { tau }
import test_tabs { BrowserTab, css, open_blank_tab }
import ./rules/helpers { codes_a, lineup_a, path, seen_along }
import ./rules/puzzle { Puzzle }
import ./rules/vector { Vector }

// Fewer frames make the long rolls quick to test.
pub fn open_game(address: Str = "/") -> BrowserTab {
  tab = open_blank_tab()
  tab.visit(address)
  tab.set_frame_rate(5)
  tab
}

fn read_pair(text: Str) -> Vector {
  [x, y] = text.words().list().filter_map(word => word.to_float()) else panic("it isn't a pair")
  Vector { x, y }
}

// The places that a <path> goes through.
pub fn places_of(tab: BrowserTab, selector: Str) -> List<Vector> {
  commands = tab.attribute(css(selector), "d") else panic("it isn't a path")
  commands.replace("M", "").split('L').list().map(pair => read_pair(pair))
}

// Whether an element's transform puts it within `slack` of a place.
pub fn is_at(tab: BrowserTab, selector: Str, x: F64, y: F64, slack: F64 = 0.2) -> Bool {
  transform = tab.attribute(css(selector), "transform") else panic("it has no transform")
  read_pair(transform.replace("translate(", "").cut(')').0).distance_to(Vector { x, y }) <= slack
}

pub fn point_at(tab: BrowserTab, x: Int, y: Int) { tab.point_at(css("#board"), F64(x), F64(y)) }

pub fn draw_through(tab: BrowserTab, places: [Vector]) {
  for i, place in places {
    tab.point_at(css("#board"), place.x, place.y)
    if i == 0 { tab.pointer_down() }
  }

  tab.pointer_up()
}

pub fn draw(tab: BrowserTab, corners: [(Int, Int)]) { draw_through(tab, path(corners)) }

// Draws the first puzzle's two arches, from the textbook's formula.
pub fn draw_cycloid(tab: BrowserTab) {
  draw(tab, List.filled_by(25, i => {
    t = tau * F64(i) / 12.0
    ((63.66 * (t + t.sin()) - 400.0).to_int_clamped(), (-63.66 * t.cos()).to_int_clamped())
  }))
}

pub fn roll(tab: BrowserTab) {
  tab.click("Roll the wheel")
  tab.click("Skip to the end")
}

pub const link_a = "/?challenge={codes_a}"

pub fn kicker(tab: BrowserTab) -> List<Text> { tab.texts(css(".kicker span")) }

pub fn marks_on(tab: BrowserTab) -> List<Text> { tab.texts(css(".mark b")) }

// Follows the true curve of one of link A's puzzles.
pub fn draw_trace(tab: BrowserTab, index: Int) {
  puzzle = Puzzle(lineup_a()[index]) catch _ { panic("link A is unfair") }
  draw_through(tab, seen_along(puzzle.path, 6.0, 6.0))
}

// This is far from every curve of link A.
pub fn draw_speck(tab: BrowserTab) {
  is_closed = tab.count(css(".stage.closed")) > 0
  (x, y) = if is_closed { (-310, -310) } else { (-470, -225) }
  draw(tab, [(x, y), (x + 20, y)])
}
