// Finds the loops in a line. A loop is a stretch that comes back to cross itself, with room inside.
import ./line { Line, spacing }
import ./vector { Vector }

// A crossing with less room than this is taken for a sharp point that was drawn carelessly.
const narrowest_width = 11.0

// This bounds the work on a long scribble. No stretch of a puzzle's curve is cut short by it.
const most_beads = 600

// A slow pen follows the grid of whole units, so at a shallow crossing both passes can run along
// the very same row, where no link crosses another. Moving the later pass this little parts them.
const hair = Vector { x: 0.001, y: 0.000618 }

// A loop has `size` beads, from `start` on.
pub data Loop { start: Int, size: Int, middle: Vector, width: F64, is_clockwise: Bool }

pub fn Loop.has(self, position: Int, line: Line) -> Bool {
  (position - @start).floor_mod(line.beads.size) < @size
}

pub fn loops_in(line: Line) -> List<Loop> {
  stretches = crossed_stretches(line)
  var distinct = List<Loop>()
  for stretch in stretches.filter(has_room).sorted_by(stretch => stretch.size) {
    if not distinct.any(other => repeats(stretch, other, line)) { distinct.push(stretch) }
  }

  // Only one of a star's stretches may have room, so the thin ones count toward its weave too.
  thin = stretches.filter(stretch => not has_room(stretch))
  distinct.filter(stretch => {
    not distinct.any(other => is_woven_with(stretch, other, line))
      and not thin.any(other => is_woven_with_twin(stretch, other, line))
  })
}

fn repeats(stretch: Loop, other: Loop, line: Line) -> Bool {
  5 * shared_beads(stretch, other, line) >= 4 * other.size
}

// A star crosses itself too, but nobody sees loops in it. Its stretches overlap others of much the
// same size, whereas a loop is clearly shorter than any stretch that it overlaps.
fn is_woven_with(stretch: Loop, other: Loop, line: Line) -> Bool {
  other != stretch and shared_beads(stretch, other, line) > 0 and 5 * other.size < 7 * stretch.size
}

// A thin stretch is only a twin if it's much the same shape, and not a wobble or a second lap.
fn is_woven_with_twin(stretch: Loop, thin: Loop, line: Line) -> Bool {
  4 * thin.size > 3 * stretch.size
    and 2.0 * thin.width > stretch.width
    and is_woven_with(stretch, thin, line)
    and not repeats(thin, stretch, line)
}

fn shared_beads(a: Loop, b: Loop, line: Line) -> Int {
  [-1, 0, 1].sum(lap => {
    start = b.start + lap * line.beads.size
    max(min(a.start + a.size, start + b.size) - max(a.start, start), 0)
  })
}

fn crossed_stretches(line: Line) -> List<Loop> {
  var found = List<Loop>()
  count = line.beads.size
  for before in 0..count {
    longest = min(most_beads, if line.is_closed { count / 2 } else { count - before - 2 })
    var size = 3
    while size <= longest {
      if crosses(line, before, before + size) { found.push(measured(line, before + 1, size)) }

      // A line that's far away needs several beads to get back, so those can be skipped.
      gap = line.bead(before).distance_to(line.bead(before + size))
      size += (gap / spacing - 2.0).to_int_clamped(1, most_beads)
    }
  }

  found + found.filter_map(stretch => other_half(stretch, line))
}

// A crossing cuts a closed line in two. The longer part is only a loop in a figure of eight, where
// it's about the same size and goes around the other way.
fn other_half(stretch: Loop, line: Line) -> Loop? {
  size = line.beads.size - stretch.size
  if not line.is_closed or 2 * size > 3 * stretch.size { return none }
  rest = measured(line, (stretch.start + stretch.size) % line.beads.size, size)
  if rest.is_clockwise == stretch.is_clockwise { none } else { rest }
}

// A long sliver is a line that was retraced, however much it holds.
fn has_room(stretch: Loop) -> Bool {
  stretch.width >= max(narrowest_width, F64(stretch.size) * spacing / 14.0)
}

// Whether the links that leave two beads cross each other.
fn crosses(line: Line, first: Int, second: Int) -> Bool {
  (a, b) = (line.bead(first), line.bead(first + 1))
  (c, d) = (line.bead(second) + hair, line.bead(second + 1) + hair)
  turns_right(a, b, c) != turns_right(a, b, d) and turns_right(c, d, a) != turns_right(c, d, b)
}

fn turns_right(a: Vector, b: Vector, c: Vector) -> Bool { (b - a).cross(c - a) > 0.0 }

// The width is four times the area over the length. That's the diameter of a round loop, and less
// for a thin one.
fn measured(line: Line, start: Int, size: Int) -> Loop {
  var sum = Vector {}, area = 0.0
  for i in 0..size {
    sum += line.bead(start + i)
    area += line.bead(start + i).cross(line.bead(start + (i + 1) % size)) / 2.0
  }

  width = 4.0 * area.abs() / (F64(size) * spacing)
  Loop { start, size, middle: sum / F64(size), width, is_clockwise: area > 0.0 }
}
