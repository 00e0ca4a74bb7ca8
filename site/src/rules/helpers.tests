// What the tests of the rules share: puzzles to try, ways to draw on them, and their marks.
import random
import ./arrangement { Arrangement, CircleSize, Ratio, Reach, Track, Turns }
import ./features { features_of }
import ./joining { lines_from }
import ./lineup { Lineup }
import ./link { read_lineup }
import ./marks { Marks, Report, report_on }
import ./puzzle { Puzzle }
import ./stroke { Point, Stroke }
import ./vector { Vector }

pub fn path(corners: [(Int, Int)]) -> List<Vector> {
  corners.map(((x, y)) => Vector { x: F64(x), y: F64(y) })
}

// Every arrangement that there is, with each ratio in its lowest terms.
pub fn all_arrangements() -> List<Arrangement> {
  var tracks = List<Track>()
  for turns in 2..=4 {
    tracks.push(:road(turns))
    for count in 1..=3 { tracks.push(:hills(turns, count)) }
  }

  for track in 1..=8 {
    for wheel in 1..=8 {
      ratio = Ratio { track, wheel }
      if track.gcd(wheel) == 1 { tracks.extend([:ring(ratio), :wheel(ratio), :peg(ratio)]) }
    }
  }

  tracks.retain(track => track.has_room())
  tracks.flat_map(track => List.filled_by(9, reach => Arrangement { track, reach }))
}

pub fn puzzles_with_reach(reach: Reach) -> List<Puzzle> {
  var puzzles = List<Puzzle>()
  for arrangement in all_arrangements().filter(it => it.reach == reach) {
    puzzles.push(Puzzle(arrangement) catch _ { continue })
  }

  puzzles
}

pub fn road(turns: Turns, reach: Reach) -> Arrangement {
  Arrangement { track: :road(turns), reach }
}

pub fn ring(track: CircleSize, wheel: CircleSize, reach: Reach) -> Arrangement {
  Arrangement { track: :ring(Ratio { track, wheel }), reach }
}

// The challenge that most tests play. It's the one in README.md.
pub const sample_codes = "road-3-4,hills-2-2-2,ring-5-1-7,wheel-3-1-4,peg-2-3-2"

pub fn lineup_of(codes: Str) -> Lineup { read_lineup(codes) else panic("they aren't five codes") }

pub fn sample_lineup() -> Lineup { lineup_of(sample_codes) }

// Two puzzles are like each other if this makes them the same.
pub fn in_lowest_terms(arrangement: Arrangement) -> Arrangement {
  sizes = arrangement.track.ratio() else return arrangement
  common = sizes.track.gcd(sizes.wheel)
  ratio = Ratio { track: sizes.track / common, wheel: sizes.wheel / common }
  track: Track = match arrangement.track {
    :ring(_) => :ring(ratio)
    :wheel(_) => :wheel(ratio)
    else => :peg(ratio)
  }

  Arrangement { track, reach: arrangement.reach }
}

pub fn stroke_along(places: [Vector]) -> Stroke {
  var stroke = Stroke(Point.nearest(places[0]))
  for place in places { stroke = stroke.extended_to(Point.nearest(place)) }
  stroke
}

// Each route is drawn as one stroke.
pub fn report_for(puzzle: Puzzle, routes: [List<Vector>]) -> Report {
  report_on(routes.map(route => stroke_along(route)), puzzle)
}

pub fn marks_for(puzzle: Puzzle, routes: [List<Vector>]) -> Marks {
  report_for(puzzle, routes).marks()
}

pub const full_marks = Marks { closeness: 100, shape: 100 }

// Gives the number of loops that are read from some paths, and then of sharp points.
pub fn counts(paths: [List<Vector>]) -> (Int, Int) {
  features = features_of(lines_from(paths))
  (features.loops.size, features.sharp_points.size)
}

// Where a device sees a pen that follows a route at a steady speed, even through its sharp points.
// It's seen at both ends, after `first` units, and every `stride` units from there on.
pub fn seen_along(route: [Vector], stride: F64, first: F64) -> List<Vector> {
  var places: List<Vector> = [route[0]]
  var due = first
  for i in 1..route.size {
    length = route[i - 1].distance_to(route[i])
    while due < length {
      places.push(route[i - 1] + (route[i] - route[i - 1]) * (due / length))
      due += stride
    }

    due -= length
  }

  places + [route[route.size - 1]]
}

// An unhurried pen is seen every 4 units.
pub fn in_fours(route: [Vector]) -> List<Vector> { seen_along(route, 4.0, 4.0) }

// A puzzle's curve, with a place for each unit of distance from the dot.
pub data Curve { places: List<Vector>, is_closed: Bool }

pub fn Curve.new(puzzle: Puzzle) -> Curve {
  Curve { places: seen_along(puzzle.path, 1.0, 1.0), is_closed: puzzle.line.is_closed }
}

pub fn Curve.length(self) -> Int { @places.size - 1 }

// How far along the curve it comes nearest to a place.
pub fn Curve.distance_at(self, place: Vector) -> Int {
  List.filled_by(@length(), i => i).min_by(i => @places[i].distance_to(place))
    else panic("it has no length")
}

// The places where the dot dips, which are its sharp points or the far ends of its loops.
pub fn dips_of(puzzle: Puzzle) -> List<Vector> {
  track = puzzle.arrangement().track
  List.filled_by(track.dips(), dip => puzzle.path[(2 * dip + 1) * track.wheel_teeth() / 2])
}

// An exact trace between two distances, with `stride` between places. On a closed curve, they may
// be in other laps. On an open one, it stops at the curve's ends.
pub fn Curve.traced(self, from: Int, to: Int, stride: Int = 4) -> List<Vector> {
  List.filled_by((to - from).ceil_div(stride) + 1, i => {
    distance = min(from + stride * i, to)
    @places[if @is_closed { distance.floor_mod(@length()) } else { distance.clamp(0, @length()) }]
  })
}

pub fn shifted(route: [Vector], by_x: F64, by_y: F64) -> List<Vector> {
  route.map(place => place + Vector { x: by_x, y: by_y })
}

// Shuffles some strokes, and turns about half of them around.
pub fn in_any_order(take strokes: List<List<Vector>>, edit rng: random.Rng) -> List<List<Vector>> {
  rng.shuffle(edit strokes)
  for edit stroke in strokes {
    if rng.chance(0.5) { stroke.reverse() }
  }

  strokes
}

// Moves are in fives, so that many are pauses, or just 20 long, or in line with the last.
pub type Fives = Int where -6 <= it <= 6
pub type Moves = List<(Fives, Fives)> where it.size <= 5

// The rule for a stroke that's too quick, in whole numbers. The cosine of 30 degrees is the square
// root of three quarters.
pub fn breaks_the_pace(moves: [(Fives, Fives)]) -> Bool {
  steps = moves.filter(move => move != (0, 0)).map(((x, y)) => (5 * x, 5 * y))
  any i in 1..steps.size {
    ((ax, ay), (bx, by)) = (steps[i - 1], steps[i])
    (a_squared, b_squared, dot) = (ax * ax + ay * ay, bx * bx + by * by, ax * bx + ay * by)
    max(a_squared, b_squared) > 20 * 20 and (dot < 0 or 4 * dot * dot < 3 * a_squared * b_squared)
  }
}

pub fn corners_after(moves: [(Fives, Fives)]) -> List<(Int, Int)> {
  var corners: List<(Int, Int)> = [(0, 0)]
  for i, (x, y) in moves { corners.push((corners[i].0 + 5 * x, corners[i].1 + 5 * y)) }
  corners
}
