// A line is a stroke, or several that meet end to end, as beads that are evenly spaced along it.
// Everything that's scored is measured on lines, so ink counts by its length alone.
import ./vector { Vector }

pub const spacing = 4.0

// Two ends are joined if they're this near. Ends that run past each other are trimmed first, and
// each bead that's trimmed counts as one unit of distance.
const widest_seam = 30

// A line with fewer beads than this is a single loop or a slip, and not a whole closed curve.
const shortest_circuit = 40

pub data Line { beads: List<Vector>, is_closed: Bool = false }

// How to join one run of beads to the next: how many to trim from each, and how poor a fit that is.
data Seam { from_first: Int, from_second: Int, cost: F64 }

// The bead at a position, which on a closed line may have gone around past either end.
pub fn Line.bead(self, position: Int) -> Vector {
  @beads[if @is_closed { position.floor_mod(@beads.size) } else { position }]
}

// Walks along a path as a pair of dividers would. Unlike a tape measure, they step over the
// trembling of a slow hand.
pub fn beads_along(path: [Vector]) -> List<Vector> {
  var last = path.first() else return []
  var beads: List<Vector> = [last]
  for i in 1..path.size {
    var from = path[i - 1]
    while last.distance_to(path[i]) >= spacing {
      last = next_bead(last, from, path[i])
      from = last
      beads.push(last)
    }
  }

  beads
}

// The place between `from` and `to` that's one spacing away from the last bead.
fn next_bead(last: Vector, from: Vector, to: Vector) -> Vector {
  direction = (to - from) / from.distance_to(to)
  aside = direction.cross(last - from)
  ahead = max(spacing * spacing - aside * aside, 0.0).sqrt()
  from + direction * (direction.dot(last - from) + ahead)
}

// Joins paths whose ends meet, whichever way and in whatever order they were drawn.
pub fn lines_from(paths: [List<Vector>]) -> List<Line> {
  var runs = List<List<Vector>>()
  for path in paths {
    var run = beads_along(path)

    // Each end of the new run gets one chance to meet an earlier run.
    for _ in 0..2 {
      extend_by_nearest(edit run, edit runs)
      run.reverse()
    }

    runs.push(run)
  }

  runs.map(run => closed_if_ends_meet(run))
}

fn extend_by_nearest(edit run: List<Vector>, edit others: List<List<Vector>>) {
  var choices = List<(Int, List<Vector>, Seam)>()
  for index, other in others {
    for next in [copy other, other.reversed()] {
      if best_seam(run, next) is some(seam) { choices.push((index, next, seam)) }
    }
  }

  (index, next, seam) = choices.min_by(choice => choice.2.cost) else return
  run.truncate(run.size - seam.from_first)
  run = beads_along(run + next[seam.from_second..])
  _ = others.remove(index)
}

fn best_seam(first: [Vector], second: [Vector]) -> Seam? {
  var best: Seam? = none
  for from_first in 0..min(widest_seam, first.size.ceil_div(2)) {
    for from_second in 0..min(widest_seam - from_first, second.size.ceil_div(2)) {
      gap = first[first.size - 1 - from_first].distance_to(second[from_second])
      cost = gap + F64(from_first + from_second)
      if cost < (best?.cost else F64(widest_seam)) { best = Seam { from_first, from_second, cost } }
    }
  }

  best
}

fn closed_if_ends_meet(run: [Vector]) -> Line {
  if run.size < shortest_circuit { return Line { beads: run } }
  seam = best_seam(run, run) else return Line { beads: run }
  kept = run[seam.from_second..run.size - seam.from_first]
  Line { beads: beads_along(kept + [kept[0]]), is_closed: true }
}
