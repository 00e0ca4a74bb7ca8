// Compares the directions in which runs of beads set out.
import ./vector { Vector, clock_hand }

// This is 0 if two runs lead away in opposite directions, and 1 if they go side by side.
pub fn alikeness(a: [Vector], b: [Vector]) -> F64 { (1.0 + heading(a).dot(heading(b))) / 2.0 }

// The direction in which a run sets out, with a length of 1.
pub fn heading(run: [Vector]) -> Vector {
  way = run[min(3, run.size - 1)] - run[0]
  clock_hand(way.x.atan2(-way.y))
}

pub fn has_heading(run: [Vector]) -> Bool { run.size > 3 }

pub fn are_in_line(a: [Vector], b: [Vector]) -> Bool {
  has_heading(a) and has_heading(b) and alikeness(a, b) < 0.15
}
