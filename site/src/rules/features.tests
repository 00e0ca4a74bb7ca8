// Reading sharp points from a sketch. Loops are in loops.tests.
import ./helpers { counts, path }
import ./joining { lines_from }

test "a wave, a wobble and a hook at the end aren't features" {
  wave = List.filled_by(600, x => Vector { x: F64(x), y: 40.0 * (F64(x) / 40.0).sin() })
  wobble = path([(0, 0), (100, 0), (104, 7), (108, 0), (200, 0), (190, 8)])
  expect counts([wave]) == (0, 0)
  expect counts([wobble]) == (0, 0)
  expect counts([path([(5, 5)])]) == (0, 0)
}

test "a zigzag has a sharp point at each corner" {
  features = features_of(lines_from([path([(0, 0), (60, 80), (120, 0), (180, 80)])]))
  [first, second] = features.sharp_points else panic("there should be two")
  expect first.distance_to(Vector { x: 60.0, y: 80.0 }) < 3.0
  expect second.distance_to(Vector { x: 120.0 }) < 3.0
}

test "two strokes that meet at an angle make a sharp point" {
  expect counts([path([(0, 0), (60, 80)]), path([(130, 0), (70, 84)])]) == (0, 1)
}

test "a sharp point whose sides just cross is still a sharp point" {
  expect counts([path([(0, 0), (53, 100), (47, 100), (100, 0)])]) == (0, 1)
}

test "a line that's drawn there and back has two sharp points and no loop" {
  expect counts([path([(0, 0), (290, -4), (-290, 6), (0, -3)])]) == (0, 2)
}

test "a pen that turns back makes a sharp point even on old ink, but only once in each place" {
  expect counts([path([(-400, 0), (400, 0), (-400, 5)])]) == (0, 1)
  expect counts([path([(-400, 0), (400, 0), (-400, 5), (400, 3), (-400, 0)])]) == (0, 2)
  expect counts([path([(-400, 0), (400, 0)]), path([(0, 0), (200, 3), (100, 5)])]) == (0, 1)
}

test "two strokes that meet make a sharp point only if they part within 160" {
  (together, sharp_points) = each((0, 1), (120, 1), (150, 0), (600, 0))
  second = path([(0, 0), (together, 2), (together + 200, 100)])
  expect counts([path([(900, 0), (0, 0)]), second]) == (0, sharp_points)
}

test "a stroke that goes over a sharp point and then leaves doesn't count it again" {
  first = path([(-200, -200), (0, 0), (200, -200)])
  expect counts([first, path([(-300, -180), (-100, -96), (0, 4), (100, -96), (300, -180)])])
    == (0, 1)
}

test "two sharp points whose tips touch are still two" {
  left = path([(-100, -60), (0, 0), (-100, 60)])
  expect counts([left, path([(100, -60), (4, 0), (100, 60)])]) == (0, 2)
}

test "a stroke that turns from one line onto another, where they cross, adds nothing" {
  cross = [path([(-200, 0), (200, 0)]), path([(0, -200), (0, 200)])]
  expect counts(cross[..] + [path([(-100, 2), (2, 2), (2, 100)])]) == (0, 0)
}

// Its ends are trimmed until it closes with 11 beads, which is less than a sharp point is read
// from.
test "a scribble that closes into a tiny line can be read" {
  expect counts([path([(15, 62), (65, 65), (66, 82), (34, 24), (8, 29)])]) == (0, 1)
}

type Cramped = Int where 0 <= it <= 60
type Corners = List<(Cramped, Cramped)> where it.size <= 12
type Scribble = List<Corners> where it.size <= 5

test "any cramped scribble can be read" (strokes: Scribble) {
  paths = strokes.map(corners => path(corners.map(((x, y)) => (Int(x), Int(y)))))
  features = features_of(lines_from(paths))
  expect features.sharp_points.size <= lines_from(paths).sum(line => line.beads.size)
}
