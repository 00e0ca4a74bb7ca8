// Makes one run out of two, at a seam that has been chosen.
import ./heading { are_doubled_back, heading }
import ./seams { Seam }
import ./vector { Vector }

// The gap at a seam is closed gradually, over this many beads on each side.
const easing = 12

pub fn joined(first: [Vector], second: [Vector], seam: Seam) -> List<Vector> {
  place = meeting_place(first, second, seam)
  eased_to(place, first.reversed()[seam.from_first..]).reversed()
    + eased_to(place, second[seam.from_second..])
}

// Ends meet halfway. But where they double back, the sharp point is as far out as the ink went.
pub fn meeting_place(first: [Vector], second: [Vector], seam: Seam) -> Vector {
  backward = first.reversed()
  (a, b) = (backward[seam.from_first..], second[seam.from_second..])
  middle = (a[0] + b[0]) / 2.0
  if seam.kind == :overlap or not are_doubled_back(a, b) { return middle }
  places = [middle] + backward[..seam.from_first] + second[..seam.from_second]
  places.min_by(place => place.dot(heading(a) + heading(b))) else panic("it has the middle")
}

// Moves the start of a run to a place. A straight link across a gap would have corners that nobody
// drew.
pub fn eased_to(place: Vector, run: [Vector]) -> List<Vector> {
  List.filled_by(run.size, i => run[i] + (place - run[0]) * (F64(max(easing - i, 0)) / F64(easing)))
}
