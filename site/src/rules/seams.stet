// Finds whether the end of one run can be joined to the start of another, and how well they fit.
import ./heading { are_at_acute_angle, are_in_line, has_heading }
import ./line { spacing }
import ./retracing { goes_along, overlap_of, passes_by }
import ./vector { Vector }

// Ends only meet at a cost of less than this. The cost is the gap between them, and 1 for each bead
// that's trimmed where they run past each other.
const cost_limit = 30.0

// So no seam that's found by trimming can afford to lose this many beads.
const trim_limit = 30

// Ends are side by side while they're less than this far apart.
const side_by_side = 30.0

// An overlap of this many beads can't be mistaken for a crossing, even if the ink bends there.
const long_overlap = 12

// Where the ink goes straight on, this many are enough.
const short_overlap = 4

// Two ends that turn back this near to each other have gone through the same sharp point.
const shared_tip = 12.0

// Such a turn is looked for within this many beads of a seam.
const tip_search = 30

pub type Kind =
  | overlap      // The beads that are trimmed only go over others that are kept.
  | straight_on  // The ends meet in line.
  | corner       // The ends meet at an angle, which may be read as a sharp point.

// How to join one run of beads to the next: how many to trim from each, and how poor a fit that is.
pub data Seam { from_first: Int, from_second: Int, cost: F64, kind: Kind = :corner }

// The same seam, for a line that goes the other way.
pub fn Seam.reversed(self) -> Seam {
  Seam { ..self, from_first: @from_second, from_second: @from_first }
}

// The second run may set out over the first, anywhere along it, and carry on past its end.
pub fn overlap_seam(first: [Vector], second: [Vector]) -> Seam? {
  var seams = List<Seam>()
  for start in passes_by(second[0], first) {
    overlap = overlap_of(second, first[start..]) else continue
    rest = second[overlap.size - 1..]
    is_plain = min(overlap.size, first.size - start) >= long_overlap
      or (overlap.size >= short_overlap and are_in_line(first.reversed(), rest))
    if is_plain and has_heading(rest) {
      seams.push(Seam {
        from_first: 0,
        from_second: overlap.size - 1,
        cost: overlap.gap,
        kind: :overlap,
      })
    }
  }

  seams.min_by(seam => seam.cost)
}

// Ends that meet and then never part make no sharp point, since one only goes back over the other.
pub fn meeting_seam(first: [Vector], second: [Vector]) -> Seam? {
  seam = at_shared_tip(first, second, try best_seam(first, second))
  (a, b) = (first.reversed()[seam.from_first..], second[seam.from_second..])
  if are_in_line(a, b) { return Seam { ..seam, kind: :straight_on } }
  if are_at_acute_angle(a, b) and (goes_along(a, b) or goes_along(b, a)) { none } else { seam }
}

// Ends that overlap across a sharp point lie side by side, as if they met there. Joining them so
// would fold the point into a zigzag, so they're trimmed back to the tip that they both turn at.
fn at_shared_tip(first: [Vector], second: [Vector], seam: Seam) -> Seam {
  backward = first.reversed()
  from_first = first_turn(backward, seam.from_first) else return seam
  from_second = first_turn(second, seam.from_second) else return seam
  if backward[from_first].distance_to(second[from_second]) > shared_tip { return seam }
  Seam { ..seam, from_first, from_second }
}

// The bead at which a run turns back toward one near its end, if it does so soon after that one.
fn first_turn(run: [Vector], from: Int) -> Int? {
  for i in from + 1..min(from + tip_search, run.size / 2) {
    if run[i + 1].distance_to(run[from]) < run[i].distance_to(run[from]) { return i }
  }

  none
}

// The cheapest way to make two ends meet, by trimming either or by laying them side by side.
fn best_seam(first: [Vector], second: [Vector]) -> Seam? {
  var best = retraced_seam(first, second)

  // Most pairs of ends are too far apart for any trimming to bring them together.
  if first[first.size - 1].distance_to(second[0]) > F64(trim_limit) * spacing { return best }
  for from_first in 0..min(trim_limit, first.size.ceil_div(2)) {
    for from_second in 0..min(trim_limit - from_first, second.size.ceil_div(2)) {
      gap = first[first.size - 1 - from_first].distance_to(second[from_second])
      cost = gap + F64(from_first + from_second)
      if cost < (best?.cost else cost_limit) { best = Seam { from_first, from_second, cost } }
    }
  }

  best
}

// Ends that keep side by side may overlap by as much as half of a run. That costs their average
// gap, and a little more so that ends which simply meet come first.
fn retraced_seam(first: [Vector], second: [Vector]) -> Seam? {
  var best: Seam? = none
  for overlap in 1..=min(first.size, second.size) / 2 {
    tail = first[first.size - overlap..]
    if any i in 0..overlap { tail[i].distance_to(second[i]) >= side_by_side } { continue }
    gaps = List.filled_by(overlap, i => tail[i].distance_to(second[i]))
    cost = gaps.sum() / F64(overlap) + spacing
    if cost < (best?.cost else cost_limit) {
      best = Seam { from_first: overlap - 1, from_second: 0, cost }
    }
  }

  best
}
