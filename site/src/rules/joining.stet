// Turns strokes into the lines that the player meant, so that loops and sharp points can be read
// from them. Lifting the pen mustn't lose one, or make one up.
import ./line { Line, beads_along, spacing }
import ./vector { Vector, clock_hand }

// A pen that stays this near to where it has been is only trembling.
const slack = 5.0

// Two ends are joined if they're this near. Ends that run past each other are trimmed first, and
// each bead that's trimmed counts as one unit of distance.
const widest_seam = 30

// A line with fewer beads than this is a single loop or a slip, and not a whole closed curve.
const shortest_circuit = 40

// The gap at a seam is closed gradually, over this many beads on each side.
const easing = 12

// Where several ends meet, doubling back counts as this much more distance than going straight on.
const doubling_back = 8.0

// How to join one run of beads to the next: how many to trim from each, and how poor a fit that is.
data Seam { from_first: Int, from_second: Int, cost: F64 }

// Joins paths whose ends meet, whichever way and in whatever order they were drawn.
pub fn lines_from(paths: [List<Vector>]) -> List<Line> {
  // Each path is listed twice in a row, as the run of beads that leads in from each of its ends.
  var runs = List<List<Vector>>()
  for path in paths {
    run = beads_along(steadied(path)) + [path.last() else continue]
    runs.extend([run, run.reversed()])
  }

  partners = partners_among(runs)
  var lines = List<Line>()
  var far_ends = Set<Int>()
  for start, first in runs {
    if partners.has(start) or far_ends.has(start) { continue }
    var run = copy first
    var end = other_end(start)
    while partners.get(end) is some((next, seam)) {
      run = joined(run, runs[next], seam)
      end = other_end(next)
    }

    far_ends.add(end)
    lines.push(closed_if_ends_meet(run))
  }

  lines
}

// Imagine that the pen drags a weight on a string. Places where the string is slack are left out,
// and the others aren't moved, so sharp points stay sharp.
fn steadied(path: [Vector]) -> List<Vector> {
  var weight = path.first() else return []
  var kept: List<Vector> = [weight]
  for place in path {
    distance = place.distance_to(weight)
    if distance <= slack { continue }
    weight = place + (weight - place) * (slack / distance)
    kept.push(place)
  }

  kept
}

fn other_end(end: Int) -> Int { end ^ 1 }

// Gives each end at most one partner. The best fits of the whole sketch are made first, so that an
// end isn't taken by a stroke that merely passes by.
fn partners_among(runs: [List<Vector>]) -> Map<Int, (Int, Seam)> {
  var choices = List<(Int, Int, Seam)>()
  for a in 0..runs.size {
    for b in a + 1..runs.size {
      if best_seam(runs[other_end(a)], runs[b]) is some(seam) { choices.push((a, b, seam)) }
    }
  }

  choices.sort_by(((a, b, seam)) => seam.cost + doubling_back * alikeness(runs[a], runs[b]))

  // A line isn't joined to itself here, so each free end has another at the far end of its line.
  var far = List.filled_by(runs.size, end => other_end(end))
  var partners = Map<Int, (Int, Seam)>()
  for (a, b, seam) in choices {
    if partners.has(a) or partners.has(b) or far[a] == b { continue }
    partners[a] = (b, seam)
    partners[b] = (a, Seam { ..seam, from_first: seam.from_second, from_second: seam.from_first })
    (far_a, far_b) = (far[a], far[b])
    far[far_a] = far_b
    far[far_b] = far_a
  }

  partners
}

// This is 0 if two runs lead away in opposite directions, and 1 if they go side by side.
fn alikeness(a: [Vector], b: [Vector]) -> F64 { (1.0 + heading(a).dot(heading(b))) / 2.0 }

// The direction in which a run sets out, with a length of 1.
fn heading(run: [Vector]) -> Vector {
  way = run[min(3, run.size - 1)] - run[0]
  clock_hand(way.x.atan2(-way.y))
}

fn best_seam(first: [Vector], second: [Vector]) -> Seam? {
  var best = retraced_seam(first, second)

  // Most pairs of ends are too far apart for any trimming to bring them together.
  if first[first.size - 1].distance_to(second[0]) > F64(widest_seam) * spacing { return best }
  for from_first in 0..min(widest_seam, first.size.ceil_div(2)) {
    for from_second in 0..min(widest_seam - from_first, second.size.ceil_div(2)) {
      gap = first[first.size - 1 - from_first].distance_to(second[from_second])
      cost = gap + F64(from_first + from_second)
      if cost < (best?.cost else F64(widest_seam)) { best = Seam { from_first, from_second, cost } }
    }
  }

  best
}

// Ends that keep side by side may overlap by as much as half of a run. That costs their average
// gap, and a little more so that ends which simply meet come first.
fn retraced_seam(first: [Vector], second: [Vector]) -> Seam? {
  var best: Seam? = none
  for overlap in 1..=min(first.size, second.size) / 2 {
    tail = first[first.size - overlap..]
    if any i in 0..overlap { tail[i].distance_to(second[i]) >= F64(widest_seam) } { continue }
    gaps = List.filled_by(overlap, i => tail[i].distance_to(second[i]))
    cost = gaps.sum() / F64(overlap) + spacing
    if cost < (best?.cost else F64(widest_seam)) {
      best = Seam { from_first: overlap - 1, from_second: 0, cost }
    }
  }

  best
}

fn joined(first: [Vector], second: [Vector], seam: Seam) -> List<Vector> {
  place = meeting_place(first, second, seam)
  eased_to(place, first.reversed()[seam.from_first..]).reversed()
    + eased_to(place, second[seam.from_second..])
}

// Ends meet halfway. But where they double back, the sharp point is as far out as the ink went.
fn meeting_place(first: [Vector], second: [Vector], seam: Seam) -> Vector {
  backward = first.reversed()
  (a, b) = (backward[seam.from_first..], second[seam.from_second..])
  middle = (a[0] + b[0]) / 2.0
  if alikeness(a, b) < 0.85 { return middle }
  places = [middle] + backward[..seam.from_first] + second[..seam.from_second]
  places.min_by(place => place.dot(heading(a) + heading(b))) else panic("it has the middle")
}

// Moves the start of a run to a place. A straight link across a gap would have corners that nobody
// drew.
fn eased_to(place: Vector, run: [Vector]) -> List<Vector> {
  List.filled_by(run.size, i => run[i] + (place - run[0]) * (F64(max(easing - i, 0)) / F64(easing)))
}

fn closed_if_ends_meet(run: [Vector]) -> Line {
  if run.size < shortest_circuit { return Line { beads: beads_along(run) } }
  seam = best_seam(run, run) else return Line { beads: beads_along(run) }
  kept = run[seam.from_second..run.size - seam.from_first]
  place = meeting_place(run, run, seam)
  circuit = eased_to(place, eased_to(place, kept).reversed()).reversed()
  Line { beads: beads_along(circuit), is_closed: true }
}
