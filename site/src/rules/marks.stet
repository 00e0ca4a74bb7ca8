// Marks a sketch against a puzzle.
import json { Json }
import ./closeness { Closeness, Percent, closeness_of }
import ./features { features_of }
import ./joining { lines_from }
import ./line { Line, beads_along, length_of }
import ./pairing { is_near }
import ./puzzle { Puzzle }
import ./shape { Call, compare, shape_mark }
import ./steadying { steady_length }
import ./stroke { Stroke }
import ./vector { Vector }

pub const most_stars = 3

pub type Stars = Int where 0 <= it <= most_stars

pub data Marks { closeness: Percent, shape: Percent }
pub Marks is Json

// The working behind the two marks.
pub data Report {
  closeness: Closeness,
  loops: List<Call>,
  sharp_points: List<Call>,
  has_enough_ink: Bool,
}

pub fn lines_of(sketch: [Stroke]) -> List<Line> {
  lines_from(sketch.map(stroke => stroke.places()))
}

fn unjoined(stroke: Stroke) -> Line { Line { beads: beads_along(stroke.places()) } }

// Lengths are rounded to whole units, so that exactly a fifth of a road is exactly that.
fn ink_length(sketch: [Stroke]) -> F64 {
  sketch.map(stroke => steady_length(stroke.places())).sum().round()
}

fn journey_length(puzzle: Puzzle) -> F64 { length_of(puzzle.path).round() }

pub fn report_on(sketch: [Stroke], puzzle: Puzzle) -> Report {
  claim never uses Clock

  // All of the ink is compared with this puzzle's curve, just where it was drawn.
  claim result.closeness == closeness_of(sketch.map(unjoined), puzzle.line)

  // Each kind of feature is compared with its own kind.
  spec seen = features_of(lines_of(sketch))
  claim identical(
    result.loops,
    compare(puzzle.features.loops.map(it => it.middle), seen.loops.map(it => it.middle)),
  )
  claim puzzle.arrangement().is_shuttle()
    or identical(result.sharp_points, compare(puzzle.features.sharp_points, seen.sharp_points))
  claim result.sharp_points.count(call => call.verdict != :extra)
    == puzzle.arrangement().sharp_point_count()

  claim result.has_enough_ink == (5.0 * ink_length(sketch) >= journey_length(puzzle))

  lines = lines_of(sketch)
  drawn = features_of(lines)
  truth = puzzle.features
  tips = if puzzle.arrangement().is_shuttle() {
    with_loose_ends(drawn.sharp_points, lines, truth.sharp_points)
  } else {
    drawn.sharp_points
  }

  Report {
    closeness: closeness_of(sketch.map(unjoined), puzzle.line),
    loops: compare(truth.loops.map(it => it.middle), drawn.loops.map(it => it.middle)),
    sharp_points: compare(truth.sharp_points, tips),
    has_enough_ink: 5.0 * ink_length(sketch) >= journey_length(puzzle),
  }
}

// A shuttle's two sharp points are the ends of a straight line, which nobody should have to draw
// twice. So the sketch's ends stand in for any that it lacks: first those that are in the right
// place, and then the outermost.
fn with_loose_ends(sharp_points: [Vector], lines: [Line], truth: [Vector]) -> List<Vector> {
  var ends = List<Vector>()
  for line in lines {
    if not line.is_closed { ends.extend([line.bead(0), line.bead(line.beads.size - 1)]) }
  }

  ends.sort_by(end => -end.length())
  var tips: List<Vector> = copy sharp_points
  for place in truth {
    if tips.any(tip => is_near(place, tip)) { continue }
    if ends.find_where(end => is_near(place, end)) is some(index) { tips.push(ends.remove(index)) }
  }

  tips + ends[..(truth.size - tips.size).clamp(0, ends.size)]
}

pub fn Report.marks(self) -> Marks {
  claim result.closeness == @closeness.mark()
  claim if @has_enough_ink { result.shape == shape_mark(@loops + @sharp_points) }

  // A speck has no extras, but that mustn't earn it anything.
  claim if not @has_enough_ink { result.shape == 0 }

  shape = if @has_enough_ink { shape_mark(@loops + @sharp_points) } else { 0 }
  Marks { closeness: @closeness.mark(), shape }
}

// A vague likeness earns one star, but more than that takes both marks.
pub fn Marks.stars(self) -> Stars {
  // These are the figures that Help gives.
  claim (result >= 1) == (@closeness >= 30)
  claim (result >= 2) == (@closeness >= 50 and @shape >= 50)
  claim (result == 3) == (@closeness >= 80 and @shape >= 80)

  weaker = min(@closeness, @shape)
  if weaker >= 80 { 3 } else if weaker >= 50 { 2 } else if @closeness >= 30 { 1 } else { 0 }
}
