import math { tau }
import ./helpers { path }
import ./joining { lines_from }
import ./vector { clock_hand }

// Gives the number of loops, and then of sharp points.
fn counts(paths: [List<Vector>]) -> (Int, Int) {
  features = features_of(lines_from(paths))
  (features.loops.size, features.sharp_points.size)
}

test "a wave, a wobble and a hook at the end aren't features" {
  wave = List.filled_by(600, x => Vector { x: F64(x), y: 40.0 * (F64(x) / 40.0).sin() })
  wobble = path([(0, 0), (100, 0), (104, 7), (108, 0), (200, 0), (190, 8)])
  expect counts([wave]) == (0, 0)
  expect counts([wobble]) == (0, 0)
  expect counts([path([(5, 5)])]) == (0, 0)
}

test "a zigzag has a sharp point at each corner" {
  features = features_of(lines_from([path([(0, 0), (60, 80), (120, 0), (180, 80)])]))
  [first, second] = features.sharp_points else panic("there should be two")
  expect first.distance_to(Vector { x: 60.0, y: 80.0 }) < 3.0
  expect second.distance_to(Vector { x: 120.0 }) < 3.0
}

test "two strokes that meet at an angle make a sharp point" {
  expect counts([path([(0, 0), (60, 80)]), path([(130, 0), (70, 84)])]) == (0, 1)
}

test "a loop is measured, and its corners aren't sharp points" {
  square = path([(-100, 0), (60, 0), (60, 60), (0, 60), (0, -100)])
  expect counts([square]) == (1, 0)
  found = features_of(lines_from([square])).loops[0]
  expect found.width.is_near(60.0, 2.0)
  expect found.middle.distance_to(Vector { x: 30.0, y: 30.0 }) < 2.0
}

test "a loop is found where its two passes run along the same row as they cross" {
  (joins, leaves, down) = (each(-40, -20), each(20, 40), each(1, -1))

  // The ends lead away, or this would be a closed line that overlaps itself.
  first_pass = [(-200, -150), (-100, -12), (-30, 0), (30, 0), (100, 12)]
  second_pass = [(-100, 12), (joins, 0), (leaves, 0), (100, -12), (200, -150)]
  corners = first_pass[..] + [(100, 90), (-100, 90)] + second_pass
  expect counts([path(corners.map(((x, y)) => (x, down * y)))]).0 == 1
}

test "a sharp point whose sides just cross is still a sharp point" {
  expect counts([path([(0, 0), (53, 100), (47, 100), (100, 0)])]) == (0, 1)
}

test "loops that overlap their neighbors are each counted once" {
  coil =
    List.filled_by(301, i => Vector { x: 0.5 * F64(i) } + clock_hand(tau * F64(i) / 100.0) * 50.0)
  expect counts([coil]) == (3, 0)
}

test "a five-pointed star has no loops, and its first corner counts" {
  star = List.filled_by(6, i => clock_hand(tau * 0.4 * F64(i)) * 200.0)
  expect counts([star]) == (0, 5)
}

test "a line that's drawn there and back has two sharp points and no loop" {
  expect counts([path([(0, 0), (290, -4), (-290, 6), (0, -3)])]) == (0, 2)
}

test "a figure of eight has two loops" {
  eight = List.filled_by(101, i => {
    t = tau * F64(i) / 100.0 + 0.5
    Vector { x: 290.0 * t.sin(), y: 90.0 * (2.0 * t).sin() }
  })

  expect counts([eight]) == (2, 0)
}

test "a pen that turns back makes a sharp point even on old ink, but only once in each place" {
  expect counts([path([(-400, 0), (400, 0), (-400, 5)])]) == (0, 1)
  expect counts([path([(-400, 0), (400, 0), (-400, 5), (400, 3), (-400, 0)])]) == (0, 2)
  expect counts([path([(-400, 0), (400, 0)]), path([(0, 0), (200, 3), (100, 5)])]) == (0, 1)
}

test "two strokes that meet make a sharp point only if they part within 160" {
  (together, sharp_points) = each((0, 1), (120, 1), (150, 0), (600, 0))
  second = path([(0, 0), (together, 2), (together + 200, 100)])
  expect counts([path([(900, 0), (0, 0)]), second]) == (0, sharp_points)
}

test "a stroke that goes over a sharp point and then leaves doesn't count it again" {
  first = path([(-200, -200), (0, 0), (200, -200)])
  expect counts([first, path([(-300, -180), (-100, -96), (0, 4), (100, -96), (300, -180)])])
    == (0, 1)
}

test "two sharp points whose tips touch are still two" {
  left = path([(-100, -60), (0, 0), (-100, 60)])
  expect counts([left, path([(100, -60), (4, 0), (100, 60)])]) == (0, 2)
}

test "a stroke that turns from one line onto another, where they cross, adds nothing" {
  cross = [path([(-200, 0), (200, 0)]), path([(0, -200), (0, 200)])]
  expect counts(cross[..] + [path([(-100, 2), (2, 2), (2, 100)])]) == (0, 0)
}

test "a loop counts once if the pen goes around it twice" {
  around = [(60, 0), (60, 60), (0, 60), (0, 0)]
  expect counts([path([(-100, 0)][..] + around + around + [(0, -100)])]) == (1, 0)
}

test "a circle by itself is no loop, however often the pen goes around it" {
  spiral = List.filled_by(60 * each(1, 2, 3) + 1, i => {
    clock_hand(tau * F64(i) / 60.0) * 40.0 + Vector { x: F64(i) / 20.0 }
  })

  expect counts([spiral]) == (0, 0)
}

// Its ends are trimmed until it closes with 11 beads, which is less than a sharp point is read
// from.
test "a scribble that closes into a tiny line can be read" {
  expect counts([path([(15, 62), (65, 65), (66, 82), (34, 24), (8, 29)])]) == (0, 1)
}

type Cramped = Int where 0 <= it <= 60
type Corners = List<(Cramped, Cramped)> where it.size <= 12
type Scribble = List<Corners> where it.size <= 5

test "any cramped scribble can be read" (strokes: Scribble) {
  paths = strokes.map(corners => path(corners.map(((x, y)) => (Int(x), Int(y)))))
  features = features_of(lines_from(paths))
  expect features.sharp_points.size <= lines_from(paths).sum(line => line.beads.size)
}
