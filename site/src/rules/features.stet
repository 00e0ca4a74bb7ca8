// Reads the loops and the sharp points from lines. The true curve and the sketch are both read
// here, so they're held to the same standard.
import ./line { Line }
import ./loops { Loop, loops_in }
import ./vector { Vector }

// A turn is measured between the beads this far on either side. A sharp point has to show both
// close up and from further off, so that a wobble isn't one.
const close_up = 3
const further_off = 7

pub data Features { loops: List<Loop> = [], sharp_points: List<Vector> = [] }

pub fn features_of(lines: [Line]) -> Features {
  var features = Features {}
  for line in lines {
    found = loops_in(line)
    features.sharp_points.extend(sharp_points_in(line, found))
    features.loops.extend(found)
  }

  features
}

// The most that a line turns anywhere outside its loops, seen close up, in degrees.
pub fn tightest_turn(line: Line, its_loops: [Loop]) -> F64 {
  clear_positions(line, its_loops).map(position => turn_at(line, position, close_up)).max() else 0.0
}

fn sharp_points_in(line: Line, its_loops: [Loop]) -> List<Vector> {
  var sharp = clear_positions(line, its_loops).filter(position => is_sharp(line, position))
  sharp.sort_by(position => -turn_at(line, position, close_up))

  // The beads beside a sharp point turn sharply too, so only the sharpest of them is kept.
  var tips = List<Int>()
  for position in sharp {
    if tips.all(tip => beads_apart(line, tip, position) > 2 * further_off) { tips.push(position) }
  }

  tips.sorted().map(tip => line.bead(tip))
}

// Leaves out the ends of the line, where a pen often hooks, and its loops, which may be pointed.
fn clear_positions(line: Line, its_loops: [Loop]) -> List<Int> {
  margin = if line.is_closed { 0 } else { further_off }
  var positions = List<Int>()
  for position in margin..line.beads.size - margin {
    if not its_loops.any(found => found.has(position, line)) { positions.push(position) }
  }

  positions
}

fn is_sharp(line: Line, position: Int) -> Bool {
  turn_at(line, position, close_up) >= 60.0 and turn_at(line, position, further_off) >= 65.0
}

fn turn_at(line: Line, position: Int, span: Int) -> F64 {
  arriving = line.bead(position) - line.bead(position - span)
  leaving = line.bead(position + span) - line.bead(position)
  arriving.cross(leaving).abs().atan2(arriving.dot(leaving)).to_degrees()
}

fn beads_apart(line: Line, a: Int, b: Int) -> Int {
  direct = (a - b).abs()
  if line.is_closed { min(direct, line.beads.size - direct) } else { direct }
}
