import test_tabs { wait }
import ./page_helpers { is_at, open_game, places_of }

with test_tabs

// The first wheel turns twice in 800 units, so its radius is 63.7.
test "the wheel is nudged a twelfth of a turn, and rolls back to leave just that much of the curve" {
  tab = open_game()
  expect is_at(tab, ".dot", -400.0, -63.7) and is_at(tab, ".finish", 400.0, 0.0)
  wait(1200ms)
  expect not is_at(tab, ".dot", -400.0, -63.7)
  wait(3s)
  expect is_at(tab, ".dot", -400.0, -63.7) and is_at(tab, ".wheel", -400.0, 0.0)
  expect places_of(tab, ".truth").last().map(end => (end.x, end.y)) == (-334.8, -55.1)
}
