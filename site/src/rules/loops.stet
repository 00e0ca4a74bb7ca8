// Finds the loops in a line. A loop is a stretch that comes back to cross itself, with room inside.
import ./line { Line, spacing }
import ./vector { Vector }

// A crossing with less room than this is taken for a sharp point that was drawn carelessly.
const narrowest_width = 11.0

// A stretch that's longer than this many of its widths is a line that was retraced, however much it
// holds.
const sliver_widths = 14.0

// A stretch that has this much of another's beads is that one again.
const repeat_percent = 80

// A stretch is woven with one that overlaps it, unless that's at least this much of its length. A
// hoop's woven curve has stretches of two sizes, which differ by nearly a third.
const weave_percent = 140

// A thin stretch is another's twin only if it has over this much of its length, and of its width.
const twin_length_percent = 75
const twin_width_share = 0.5

// The longer half of a figure of eight is at most this much of the shorter one's length.
const other_half_percent = 150

// This bounds the work on a long scribble. No stretch of a puzzle's curve is cut short by it.
const most_beads = 600

// A slow pen follows the grid of whole units, so at a shallow crossing both passes can run along
// the very same row, where no link crosses another. Moving the later pass this little parts them.
const hair = Vector { x: 0.001, y: 0.000618 }

// A loop has `size` beads, from `start` on.
pub data Loop { start: Int, size: Int, middle: Vector, width: F64 }

pub fn Loop.has(self, position: Int, line: Line) -> Bool {
  (position - @start).floor_mod(line.beads.size) < @size
}

// Any part of a line that comes back to cross itself. It may be a loop, a sliver or part of a star.
data Stretch { start: Int, size: Int, middle: Vector, width: F64, is_clockwise: Bool }

pub fn loops_in(line: Line) -> List<Loop> {
  stretches = crossed_stretches(line)
  roomy = without_repeats(stretches.filter(it => it.has_room()), line)
  rivals = roomy + stretches.filter(it => not it.has_room())
  roomy
    .filter(stretch => not rivals.any(rival => stretch.is_woven_with(rival, line)))
    .map(it => Loop { start: it.start, size: it.size, middle: it.middle, width: it.width })
}

fn Stretch.has_room(self) -> Bool {
  @width >= max(narrowest_width, F64(@size) * spacing / sliver_widths)
}

// Of those that go around the same place, only the shortest is kept.
fn without_repeats(stretches: [Stretch], line: Line) -> List<Stretch> {
  var distinct = List<Stretch>()
  for stretch in stretches.sorted_by(it => it.size) {
    if not distinct.any(other => stretch.repeats(other, line)) { distinct.push(stretch) }
  }

  distinct
}

fn Stretch.repeats(self, other: Stretch, line: Line) -> Bool {
  100 * shared_beads(self, other, line) >= repeat_percent * other.size
}

// A star crosses itself too, but nobody sees loops in it. Its stretches overlap others of much the
// same size, whereas a loop is clearly shorter than any stretch that it overlaps.
fn Stretch.is_woven_with(self, rival: Stretch, line: Line) -> Bool {
  100 * rival.size < weave_percent * @size
    and rival != self
    and (rival.has_room() or rival.is_twin_of(self, line))
    and shared_beads(self, rival, line) > 0
}

// Only one of a star's stretches may have room, so a thin one counts too. But it has to be much the
// same shape, and not a wobble or a second lap.
fn Stretch.is_twin_of(self, roomy: Stretch, line: Line) -> Bool {
  100 * @size > twin_length_percent * roomy.size
    and @width > twin_width_share * roomy.width
    and not @repeats(roomy, line)
}

fn shared_beads(a: Stretch, b: Stretch, line: Line) -> Int {
  [-1, 0, 1].sum(lap => {
    start = b.start + lap * line.beads.size
    max(min(a.start + a.size, start + b.size) - max(a.start, start), 0)
  })
}

fn crossed_stretches(line: Line) -> List<Stretch> {
  var found = List<Stretch>()
  count = line.beads.size
  for before in 0..count {
    longest = min(most_beads, if line.is_closed { count / 2 } else { count - before - 2 })
    var size = 3
    while size <= longest {
      if crosses(line, before, before + size) { found.push(measured(line, before + 1, size)) }

      // A line that's far away needs several beads to get back, so those can be skipped.
      gap = line.bead(before).distance_to(line.bead(before + size))
      size += (gap / spacing - 2.0).to_int_clamped(1, most_beads)
    }
  }

  found + found.filter_map(stretch => other_half(stretch, line))
}

// A crossing cuts a closed line in two. The longer part is only a loop in a figure of eight, where
// it's about the same size and goes around the other way.
fn other_half(stretch: Stretch, line: Line) -> Stretch? {
  size = line.beads.size - stretch.size
  if not line.is_closed or 100 * size > other_half_percent * stretch.size { return none }
  rest = measured(line, (stretch.start + stretch.size) % line.beads.size, size)
  if rest.is_clockwise == stretch.is_clockwise { none } else { rest }
}

// Whether the links that leave two beads cross each other.
fn crosses(line: Line, first: Int, second: Int) -> Bool {
  (a, b) = (line.bead(first), line.bead(first + 1))
  (c, d) = (line.bead(second) + hair, line.bead(second + 1) + hair)
  turns_right(a, b, c) != turns_right(a, b, d) and turns_right(c, d, a) != turns_right(c, d, b)
}

fn turns_right(a: Vector, b: Vector, c: Vector) -> Bool { (b - a).cross(c - a) > 0.0 }

// The width is four times the area over the length. That's the diameter of a round loop, and less
// for a thin one.
fn measured(line: Line, start: Int, size: Int) -> Stretch {
  var sum = Vector {}, area = 0.0
  for i in 0..size {
    sum += line.bead(start + i)
    area += line.bead(start + i).cross(line.bead(start + (i + 1) % size)) / 2.0
  }

  width = 4.0 * area.abs() / (F64(size) * spacing)
  Stretch { start, size, middle: sum / F64(size), width, is_clockwise: area > 0.0 }
}
