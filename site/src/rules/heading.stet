// Compares the directions in which runs of beads set out.
import ./vector { Vector, clock_hand }

// A heading is taken over this many beads, so that one wobble doesn't set it.
const heading_span = 3

// Two runs that set out over 135 degrees apart, or so, are less alike than this. Joined, they'd
// turn by under 45, which is well short of a sharp point.
const in_line = 0.15

// Two that are at right angles are this alike. Past that, one has begun to lead back along the
// other.
const right_angle = 0.5

// Two that are within about 45 degrees are at least this alike. Joined, they'd make a spike.
const doubled_back = 0.85

// The direction in which a run sets out, with a length of 1.
pub fn heading(run: [Vector]) -> Vector {
  way = run[min(heading_span, run.size - 1)] - run[0]
  clock_hand(way.x.atan2(-way.y))
}

pub fn has_heading(run: [Vector]) -> Bool { run.size > heading_span }

// This is 0 if two runs lead away in opposite directions, and 1 if they go side by side.
pub fn alikeness(a: [Vector], b: [Vector]) -> F64 { (1.0 + heading(a).dot(heading(b))) / 2.0 }

pub fn are_in_line(a: [Vector], b: [Vector]) -> Bool {
  has_heading(a) and has_heading(b) and alikeness(a, b) < in_line
}

pub fn are_at_acute_angle(a: [Vector], b: [Vector]) -> Bool { alikeness(a, b) > right_angle }

pub fn are_doubled_back(a: [Vector], b: [Vector]) -> Bool { alikeness(a, b) >= doubled_back }
