// Reads the loops and the sharp points from lines. The true curve and the sketch are both read
// here, so they're held to the same standard.
import ./line { Line }
import ./loops { Loop, loops_in }
import ./retracing { is_over }
import ./vector { Vector }

// A turn is measured between the beads this far on either side. A sharp point has to show both
// close up and from further off, so that a wobble isn't one.
const close_up = 3
const further_off = 7

// A pen that turns this many degrees has turned back.
const turning_back = 155.0

// A sharp point this near to another is that one again, if all but a few of its beads go over ink.
const same_point = 56.0
const overshoot = 4

pub data Features { loops: List<Loop> = [], sharp_points: List<Vector> = [] }

// Ink that only goes over earlier ink adds nothing, unless the pen turns back at a new place.
pub fn features_of(lines: [Line]) -> Features {
  var features = Features {}
  for index, line in lines {
    its_loops = loops_in(line)
    others = lines[..index]
    features.loops.extend(its_loops.filter(it => fresh_beads(it.start, it.size, line, others) > 0))
    for tip in tips_in(line, its_loops) {
      place = line.bead(tip)
      fresh = fresh_beads(tip - further_off, 2 * further_off + 1, line, others)
      is_new = if features.sharp_points.any(other => other.distance_to(place) <= same_point) {
        fresh > overshoot
      } else {
        fresh > 0 or turn_at(line, tip, further_off) >= turning_back
      }

      if is_new { features.sharp_points.push(place) }
    }
  }

  features
}

// Counts the beads of a stretch that go over neither their own line's earlier beads nor the others.
fn fresh_beads(start: Int, size: Int, line: Line, others: [Line]) -> Int {
  // On a closed line, the stretch may run on over the first beads, or even all the way around.
  before = max(start, 0)
  earlier = line.beads[(start + size - line.beads.size).clamp(0, before)..before]
  List.filled_by(size, i => line.bead(start + i)).count(bead => {
    not is_over(bead, earlier) and not others.any(other => is_over(bead, other.beads))
  })
}

// The most that a line turns anywhere outside its loops, seen close up, in degrees.
pub fn tightest_turn(line: Line, its_loops: [Loop]) -> F64 {
  clear_positions(line, its_loops).map(position => turn_at(line, position, close_up)).max() else 0.0
}

fn tips_in(line: Line, its_loops: [Loop]) -> List<Int> {
  var sharp = clear_positions(line, its_loops).filter(position => is_sharp(line, position))
  sharp.sort_by(position => -turn_at(line, position, close_up))

  // The beads beside a sharp point turn sharply too, so only the sharpest of them is kept.
  var tips = List<Int>()
  for position in sharp {
    if tips.all(tip => beads_apart(line, tip, position) > 2 * further_off) { tips.push(position) }
  }

  tips.sorted()
}

// Leaves out the ends of the line, where a pen often hooks, and its loops, which may be pointed.
fn clear_positions(line: Line, its_loops: [Loop]) -> List<Int> {
  margin = if line.is_closed { 0 } else { further_off }
  var positions = List<Int>()
  for position in margin..line.beads.size - margin {
    if not its_loops.any(found => found.has(position, line)) { positions.push(position) }
  }

  positions
}

fn is_sharp(line: Line, position: Int) -> Bool {
  turn_at(line, position, close_up) >= 60.0 and turn_at(line, position, further_off) >= 65.0
}

fn turn_at(line: Line, position: Int, span: Int) -> F64 {
  arriving = line.bead(position) - line.bead(position - span)
  leaving = line.bead(position + span) - line.bead(position)
  arriving.degrees_to(leaving)
}

fn beads_apart(line: Line, a: Int, b: Int) -> Int {
  direct = (a - b).abs()
  if line.is_closed { min(direct, line.beads.size - direct) } else { direct }
}
