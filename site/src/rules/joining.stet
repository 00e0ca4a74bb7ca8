// Turns strokes into the lines that the player meant, so that loops and sharp points can be read
// from them. Lifting the pen mustn't lose one, or make one up, and nor must going over the ink.
import ./line { Line, beads_along, length_of, spacing }
import ./retracing {
  goes_along, is_all_over, overlap_of, passes_by, repeat_from, split_retraces, touches,
}
import ./vector { Vector, clock_hand }

// A pen that stays this near to where it has been is only trembling.
const slack = 5.0

// Two ends are joined if they're this near. Ends that run past each other are trimmed first, and
// each bead that's trimmed counts as one unit of distance.
const widest_seam = 30

// Ends meet exactly if they're no further apart than rounding to whole units can make them.
const same_place = 1.5

// A line with fewer beads than this is a single loop or a slip, and not a whole closed curve.
const shortest_circuit = 40

// The gap at a seam is closed gradually, over this many beads on each side.
const easing = 12

// Where several ends meet, doubling back counts as this much more distance than going straight on.
const doubling_back = 8.0

// An overlap of this many beads can't be mistaken for a crossing, even if the ink bends there.
const long_overlap = 12

// Two ends that turn back this near to each other have gone through the same sharp point.
const shared_tip = 12.0

// At an overlap, the beads that are trimmed only go over others that are kept.
type Kind = overlap | straight_on | corner

// How to join one run of beads to the next: how many to trim from each, and how poor a fit that is.
data Seam { from_first: Int, from_second: Int, cost: F64, kind: Kind = :corner }

// Plain joins make no corners, and leave an end free if it can't have its first choice. There, the
// runs that come after the fresh ones are each all over another.
type Joins = plain(fresh_count: Int) | all

// Joins paths whose ends meet or overlap, whichever way and in whatever order they were drawn.
// Those that only go over other ink are joined to nothing, and come last.
pub fn lines_from(paths: [List<Vector>]) -> List<Line> {
  var runs = paths.filter(path => not path.is_empty()).map(path => run_along(path))

  // Corners wait until the retraces are out of the way, or one of those could make a false corner.
  // But a run that's over another may be needed to carry a third one on, so those joins come first.
  loop {
    (fresh, retraces) = split_retraces(runs)
    runs = chained(fresh + retraces, :plain(fresh.size))
    if runs.size == fresh.size + retraces.size { break }
  }

  (fresh, retraces) = split_retraces(runs, may_span: true)
  chained(fresh, :all).map(run => closed_if_ends_meet(run))
    + retraces.map(run => Line { beads: beads_along(run) })
}

fn run_along(path: [Vector]) -> List<Vector> { beads_along(steadied(path)) + [path[path.size - 1]] }

fn chained(pieces: [List<Vector>], joins: Joins) -> List<List<Vector>> {
  // Each piece is listed twice in a row, as the run of beads that leads in from each of its ends.
  var runs = List<List<Vector>>()
  for piece in pieces { runs.extend([copy piece, piece.reversed()]) }

  partners = partners_among(runs, joins)
  var chains = List<List<Vector>>()
  var far_ends = Set<Int>()
  for start, first in runs {
    if partners.has(start) or far_ends.has(start) { continue }
    var run = copy first
    var end = other_end(start)
    while partners.get(end) is some((next, seam)) {
      run = joined(run, runs[next], seam)
      end = other_end(next)
    }

    far_ends.add(end)
    chains.push(run)
  }

  chains
}

// Imagine that the pen drags a weight on a string. Places where the string is slack are left out,
// and the others aren't moved, so sharp points stay sharp.
fn steadied(path: [Vector]) -> List<Vector> {
  var weight = path.first() else return []
  var kept: List<Vector> = [weight]
  for place in path {
    distance = place.distance_to(weight)
    if distance <= slack { continue }
    weight = place + (weight - place) * (slack / distance)
    kept.push(place)
  }

  kept
}

// A slow hand's trembling mustn't add to a length, so this steps over anything as small as that.
// It stops at a place where the string goes slack for longer, since the pen turned back there.
pub fn steady_length(path: [Vector]) -> F64 {
  places = steadied(path) + [path.last() else return 0.0]
  var steps: List<Vector> = [places[0]]
  for i, place in places {
    is_turn = places.get(i + 1) is some(next) and place.distance_to(next) > 1.5 * slack
    if is_turn or place.distance_to(steps[steps.size - 1]) > 2.0 * slack { steps.push(place) }
  }

  length_of(steps + [places[places.size - 1]])
}

fn other_end(end: Int) -> Int { end ^ 1 }

// Gives each end at most one partner. The best fits of the whole sketch are made first, so that an
// end isn't taken by a stroke that merely passes by.
fn partners_among(runs: [List<Vector>], joins: Joins) -> Map<Int, (Int, Seam)> {
  var choices = List<(Int, Int, Seam)>()
  for a in 0..runs.size {
    for b in a + 1..runs.size {
      (first, second) = (runs[other_end(a)], runs[b])
      seam = overlap_seam(first, second) else meeting_seam(first, second) else continue
      if joins is :plain(fresh_count) and b / 2 >= fresh_count {
        if not needs_retrace(first, second, seam, a / 2 < fresh_count) { continue }
      }

      choices.push((a, b, seam))
    }
  }

  choices = without_strays(choices, runs)
  choices.sort_by(((a, b, seam)) => {
    seam.cost
      + if seam.kind == :overlap { 0.0 } else { doubling_back * alikeness(runs[a], runs[b]) }
  })

  // A line isn't joined to itself here, so each free end has another at the far end of its line.
  var far = List.filled_by(runs.size, end => other_end(end))
  var partners = Map<Int, (Int, Seam)>()
  var have_chosen = Set<Int>()
  for (a, b, seam) in choices {
    is_doubtful = seam.kind == :corner or have_chosen.has(a) or have_chosen.has(b)
    have_chosen.add(a)
    have_chosen.add(b)
    if (joins is :plain(_) and is_doubtful) or partners.has(a) or partners.has(b) or far[a] == b {
      continue
    }

    // Overlaps at both ends of a run mustn't trim it away altogether.
    if trimmed_at(other_end(a), partners) + seam.from_first >= runs[a].size { continue }
    if trimmed_at(other_end(b), partners) + seam.from_second >= runs[b].size { continue }
    partners[a] = (b, seam)
    partners[b] = (a, Seam { ..seam, from_first: seam.from_second, from_second: seam.from_first })
    (far_a, far_b) = (far[a], far[b])
    far[far_a] = far_b
    far[far_b] = far_a
  }

  partners
}

// Ends that meet exactly may have to wait, to make a corner or to close a line. Meanwhile, neither
// may be taken by a run that doesn't touch its own.
fn without_strays(choices: [(Int, Int, Seam)], runs: [List<Vector>]) -> List<(Int, Int, Seam)> {
  var met = Set<Int>()
  for (a, b, _) in choices {
    can_join = b != other_end(a) or runs[a].size >= shortest_circuit
    if can_join and runs[a][0].distance_to(runs[b][0]) <= same_place {
      met.add(a)
      met.add(b)
    }
  }

  choices.filter(((a, b, _)) => not (met.has(a) or met.has(b)) or touches(runs[a], runs[b]))
}

// A seam moves ink, which can take it off the ink that it was over. So a retrace is only joined to
// an end that it touches, or to fresh ink that it leads further.
fn needs_retrace(first: [Vector], retrace: [Vector], seam: Seam, is_first_fresh: Bool) -> Bool {
  if seam.kind == :straight_on and seam.cost < 1.0 { return true }
  tail = first[max(first.size - retrace.size - widest_seam, 0)..]
  is_first_fresh and not is_all_over(retrace, tail)
}

fn trimmed_at(end: Int, partners: Map<Int, (Int, Seam)>) -> Int {
  if partners.get(end) is some((_, seam)) { seam.from_first } else { 0 }
}

// This is 0 if two runs lead away in opposite directions, and 1 if they go side by side.
fn alikeness(a: [Vector], b: [Vector]) -> F64 { (1.0 + heading(a).dot(heading(b))) / 2.0 }

// The direction in which a run sets out, with a length of 1.
fn heading(run: [Vector]) -> Vector {
  way = run[min(3, run.size - 1)] - run[0]
  clock_hand(way.x.atan2(-way.y))
}

fn has_heading(run: [Vector]) -> Bool { run.size > 3 }

fn are_in_line(a: [Vector], b: [Vector]) -> Bool {
  has_heading(a) and has_heading(b) and alikeness(a, b) < 0.15
}

// The second run may set out over the first, anywhere along it, and carry on past its end.
fn overlap_seam(first: [Vector], second: [Vector]) -> Seam? {
  var seams = List<Seam>()
  for start in passes_by(second[0], first) {
    overlap = overlap_of(second, first[start..]) else continue
    rest = second[overlap.size - 1..]
    is_plain = min(overlap.size, first.size - start) >= long_overlap
      or (overlap.size > 3 and are_in_line(first.reversed(), rest))
    if is_plain and has_heading(rest) {
      seams.push(Seam {
        from_first: 0,
        from_second: overlap.size - 1,
        cost: overlap.gap,
        kind: :overlap,
      })
    }
  }

  seams.min_by(seam => seam.cost)
}

// Ends that meet and then never part make no sharp point, since one only goes back over the other.
fn meeting_seam(first: [Vector], second: [Vector]) -> Seam? {
  seam = at_shared_tip(first, second, try best_seam(first, second))
  (a, b) = (first.reversed()[seam.from_first..], second[seam.from_second..])
  if are_in_line(a, b) { return Seam { ..seam, kind: :straight_on } }
  if alikeness(a, b) > 0.5 and (goes_along(a, b) or goes_along(b, a)) { none } else { seam }
}

// Ends that overlap across a sharp point lie side by side, as if they met there. Joining them so
// would fold the point into a zigzag, so they're trimmed back to the tip that they both turn at.
fn at_shared_tip(first: [Vector], second: [Vector], seam: Seam) -> Seam {
  backward = first.reversed()
  from_first = first_turn(backward, seam.from_first) else return seam
  from_second = first_turn(second, seam.from_second) else return seam
  if backward[from_first].distance_to(second[from_second]) > shared_tip { return seam }
  Seam { ..seam, from_first, from_second }
}

// The bead at which a run turns back toward one near its end, if it does so soon after that one.
fn first_turn(run: [Vector], from: Int) -> Int? {
  for i in from + 1..min(from + widest_seam, run.size / 2) {
    if run[i + 1].distance_to(run[from]) < run[i].distance_to(run[from]) { return i }
  }

  none
}

fn best_seam(first: [Vector], second: [Vector]) -> Seam? {
  var best = retraced_seam(first, second)

  // Most pairs of ends are too far apart for any trimming to bring them together.
  if first[first.size - 1].distance_to(second[0]) > F64(widest_seam) * spacing { return best }
  for from_first in 0..min(widest_seam, first.size.ceil_div(2)) {
    for from_second in 0..min(widest_seam - from_first, second.size.ceil_div(2)) {
      gap = first[first.size - 1 - from_first].distance_to(second[from_second])
      cost = gap + F64(from_first + from_second)
      if cost < (best?.cost else F64(widest_seam)) { best = Seam { from_first, from_second, cost } }
    }
  }

  best
}

// Ends that keep side by side may overlap by as much as half of a run. That costs their average
// gap, and a little more so that ends which simply meet come first.
fn retraced_seam(first: [Vector], second: [Vector]) -> Seam? {
  var best: Seam? = none
  for overlap in 1..=min(first.size, second.size) / 2 {
    tail = first[first.size - overlap..]
    if any i in 0..overlap { tail[i].distance_to(second[i]) >= F64(widest_seam) } { continue }
    gaps = List.filled_by(overlap, i => tail[i].distance_to(second[i]))
    cost = gaps.sum() / F64(overlap) + spacing
    if cost < (best?.cost else F64(widest_seam)) {
      best = Seam { from_first: overlap - 1, from_second: 0, cost }
    }
  }

  best
}

fn joined(first: [Vector], second: [Vector], seam: Seam) -> List<Vector> {
  place = meeting_place(first, second, seam)
  eased_to(place, first.reversed()[seam.from_first..]).reversed()
    + eased_to(place, second[seam.from_second..])
}

// Ends meet halfway. But where they double back, the sharp point is as far out as the ink went.
fn meeting_place(first: [Vector], second: [Vector], seam: Seam) -> Vector {
  backward = first.reversed()
  (a, b) = (backward[seam.from_first..], second[seam.from_second..])
  middle = (a[0] + b[0]) / 2.0
  if seam.kind == :overlap or alikeness(a, b) < 0.85 { return middle }
  places = [middle] + backward[..seam.from_first] + second[..seam.from_second]
  places.min_by(place => place.dot(heading(a) + heading(b))) else panic("it has the middle")
}

// Moves the start of a run to a place. A straight link across a gap would have corners that nobody
// drew.
fn eased_to(place: Vector, run: [Vector]) -> List<Vector> {
  List.filled_by(run.size, i => run[i] + (place - run[0]) * (F64(max(easing - i, 0)) / F64(easing)))
}

fn closed_if_ends_meet(laps: [Vector]) -> Line {
  if laps.size < shortest_circuit { return Line { beads: beads_along(laps) } }
  run = without_laps(laps)
  seam = meeting_seam(run, run) else return Line { beads: beads_along(run) }
  kept = run[seam.from_second..run.size - seam.from_first]
  place = meeting_place(run, run, seam)
  circuit = eased_to(place, eased_to(place, kept).reversed()).reversed()
  Line { beads: beads_along(circuit), is_closed: true }
}

fn without_laps(laps: [Vector]) -> List<Vector> {
  var run: List<Vector> = copy laps
  var position = 0
  while position < run.size {
    if repeat_from(position, run) is some((from, to)) {
      run = run[..from] + eased_to(run[from], run[to..])
    } else {
      // A lap goes on for long enough that it needn't be looked for at every bead.
      position += 4
    }
  }

  run
}
