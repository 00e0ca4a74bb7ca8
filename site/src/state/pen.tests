// Drawing by mouse and by finger, and how every pen is held at the board's edge.
import random
import test_tabs { BrowserTab, css }
import ../page_helpers {
  drag_slowly, draw, draw_through, ink_on, marks_on, open_game, open_traced, places_of, point_at,
  roll, strokes,
}
import ../rules/helpers { in_fours, path }

with test_tabs

test "ink follows the pointer, and only while it's down" {
  tab = open_game()
  tab.resize(each(1280, 1000), 700)
  expect tab.is_visible(css(".hint"))
  corners = [(-400, -64), (-200, 60), (10, -70)]
  draw(tab, corners)
  point_at(tab, 300, 0)
  expect places_of(tab, ".ink") == path(corners)
  expect not tab.is_visible(css(".hint"))
}

test "a click leaves no ink" {
  tab = open_game()
  draw(tab, [(0, 0)])
  expect strokes(tab) == 0 and tab.is_disabled("Undo")
}

test "a second finger is ignored, and an interrupted stroke is kept" {
  tab = open_game()
  board = css("#board")
  tab.finger_down(board, 0.0, 0.0)
  tab.finger_down(board, 0.0, 100.0, finger: 2)
  tab.finger_move(board, 50.0, 100.0, finger: 2)
  tab.finger_up(finger: 2)
  tab.finger_move(board, 160.0, 0.0)
  tab.cancel_touch()
  expect places_of(tab, ".ink") == path([(0, 0), (160, 0)])
  expect tab.is_enabled("Clear")
}

test "a stroke ends when the board loses the focus, in case its release is never heard" {
  tab = open_game()
  point_at(tab, 0, 0)
  tab.pointer_down()
  point_at(tab, 90, 0)
  tab.focus("Help")
  point_at(tab, 90, 90)
  expect places_of(tab, ".ink") == path([(0, 0), (90, 0)]) and tab.is_enabled("Clear")
}

// This goes by the board's size on the screen.
fn place_under(tab: BrowserTab, pixel: Vector) -> Vector {
  box = tab.bounding_box(css("#board"))
  (width, height) = if tab.count(css(".stage.closed")) > 0 {
    (650.0, 650.0)
  } else {
    (980.0, 480.0)
  }

  middle = Vector { x: box.x + box.width / 2.0, y: box.y + box.height / 2.0 }
  (pixel - middle) / min(box.width / width, box.height / height)
}

// The furthest place across and down that shows.
fn far_corner(tab: BrowserTab) -> Vector {
  box = tab.bounding_box(css("#board"))
  place_under(tab, Vector { x: box.x + box.width, y: box.y + box.height })
}

// Half of these are at an edge of the window, since the board nearly reaches some of those.
fn pixel_within(size: Int, edit rng: random.Rng) -> F64 {
  F64((rng.below(2 * size) - size / 2).clamp(1, size - 1))
}

fn nearest_shown(place: Vector, corner: Vector) -> Vector {
  Vector { x: place.x.clamp(-corner.x, corner.x), y: place.y.clamp(-corner.y, corner.y) }
}

fn is_shown(place: Vector, corner: Vector) -> Bool {
  nearest_shown(place, corner).distance_to(place) < 0.001
}

test "in any window, a mouse or a finger draws one stroke through the nearest places that show" {
  set_time_limit(120s)
  tab = open_game(address: each("/", "/?puzzle=ring-3-1-4"))
  (width, height, is_by_finger) = each((1280, 800, false), (1600, 560, false), (320, 640, true))
  tab.resize(width, height)
  (board, corner) = (css("#board"), far_corner(tab))
  var rng = random.new(width)
  if is_by_finger {
    tab.finger_down(board, 0.0, 0.0)
  } else {
    point_at(tab, 0, 0)
    tab.pointer_down()
  }

  for _ in 0..12 {
    place = place_under(tab, Vector {
      x: pixel_within(width, edit rng),
      y: pixel_within(height, edit rng),
    })

    if is_by_finger {
      tab.finger_move(board, place.x, place.y)
    } else {
      tab.point_at(board, place.x, place.y)
    }

    [ink] = ink_on(tab) else panic("it isn't one stroke")
    expect ink[ink.size - 1].distance_to(nearest_shown(place, corner)) < 1.5
    expect ink.all(it => is_shown(it, corner))
  }
}

test "off the board, the ink is held at the edge, but whether it's too quick goes by the hand" {
  set_time_limit(120s)
  tab = open_game(address: "/?puzzle=road-3-0")
  tab.resize(1280, 800)
  is_quick = each(true, false)
  if is_quick {
    draw_through(tab, in_fours(path([(400, 0), (600, 0)])) + path([(600, 100)]))
  } else {
    drag_slowly(tab, [(400, 0), (600, 0), (600, 100)])
  }

  expect ink_on(tab) == [path([(400, 0), (490, 0), (490, 100)])]
  expect tab.is_visible(css(".ink.too-quick")) == is_quick
}

test "a pen is held at the new edge if the window changes in the middle of its stroke" {
  tab = open_game()
  tab.resize(1280, 800)
  point_at(tab, 0, 0)
  tab.pointer_down()
  tab.resize(1280, 640)
  edge = far_corner(tab).y.floor()
  point_at(tab, 0, 300)
  expect edge < 300.0 and ink_on(tab)[0].last() == Vector { y: edge }
}

test "ink that a change of window has hidden is still kept, and still marked" {
  set_time_limit(120s)
  tab = open_game(address: "/?puzzle=road-3-0")
  tab.resize(1280, 800)
  lines = [[(-400, 0), (400, 0)], [(-100, 330), (100, 330)]]
  for line in lines { drag_slowly(tab, line) }
  tab.resize(1600, 560)
  tab.reload()
  expect far_corner(tab).y < 330.0 and ink_on(tab) == lines.map(line => path(line))
  roll(tab)
  expect marks_on(tab) == ["79", "100"]
}

// A stroke can only begin where the board shows.
test "the board shows right into its corners, where the pen may be held" {
  tab = open_game()
  corner = far_corner(tab) - 2.0
  for (x, y) in [(1.0, 1.0), (1.0, -1.0), (-1.0, 1.0), (-1.0, -1.0)] {
    draw_through(tab, [Vector { x: x * corner.x, y: y * corner.y }, Vector {}])
  }

  expect strokes(tab) == 4
}

test "a kept sketch comes back as it was, and the keys go on from the nearest place that shows" {
  set_time_limit(120s)
  end = each((800, -42), (0, 300), (-200, -900))
  tab = open_traced(2, beyond: [end])
  corner = far_corner(tab)
  for name in ["left", "up", "up", "space"] { tab.press_in(css("#board"), name) }
  ink = ink_on(tab)
  expect ink[0].last() == path([end])[0]
  expect ink[1][0].distance_to(nearest_shown(path([end])[0], corner)) < 1.5
  expect ink[1].all(it => is_shown(it, corner))
}
