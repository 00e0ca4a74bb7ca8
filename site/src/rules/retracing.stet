// Tells where ink goes over other ink. A run's beads are about one spacing apart.
import ./line { spacing }
import ./vector { Vector }

// Ink within 10 of other ink goes over it. The rest allows for rounding, and for the beads' gaps.
const reach = 12.0

// A run's beads stop short of the very tip of a sharp point.
const reach_at_tip = 18.0

// Ink is 4 wide, so it surely touches other ink that's this near.
const touching = 3.0

// A pen that goes over a bend may cut it short by this many beads.
const shortcut = 12

// No sharp point is so thin that its sides stay within reach for this many beads.
const long_way = 40

// The smallest loop that can be asked for is more than this many beads around.
const shortest_lap = 16

// A pen may hook away by this many beads as it's lifted.
const hook = 10

fn is_beside(place: Vector, run: [Vector], position: Int) -> Bool {
  is_tip = 2 <= position < run.size - 2
    and run[position - 2].distance_to(run[position + 2]) < 2.5 * spacing
  place.distance_to(run[position]) <= if is_tip { reach_at_tip } else { reach }
}

// The position at which a run first comes beside a place, on each of its passes.
pub fn passes_by(place: Vector, run: [Vector]) -> List<Int> {
  var passes = List<Int>()
  var position = 0
  while position < run.size {
    room = place.distance_to(run[position]) - reach_at_tip
    if room <= 0.0 and is_beside(place, run, position) {
      if position == 0 or not is_beside(place, run, position - 1) { passes.push(position) }
    }

    // A run that's far away needs several beads to get back, even where a seam has spread them.
    position += (room / (1.5 * spacing)).to_int_clamped(1, run.size)
  }

  passes
}

pub fn is_over(place: Vector, run: [Vector]) -> Bool { not passes_by(place, run).is_empty() }

// A retrace is a run that only goes over fresh ones.
pub data Layers { fresh: List<List<Vector>> = [], retraces: List<List<Vector>> = [] }

// Sets aside each run that's all over one other. Of two that are over each other, the first is
// fresh.
pub fn split_retraces(runs: [List<Vector>]) -> Layers {
  var layers = Layers {}
  for run in runs {
    is_retrace = layers.fresh.any(other => is_all_over(run, other))
    if is_retrace { layers.retraces.push(run) } else { layers.add_fresh(run) }
  }

  layers
}

// Also sets aside each run that's all over several earlier ones, though not over any one of them.
pub fn split_spanning_retraces(runs: [List<Vector>]) -> Layers {
  var layers = Layers {}
  for run in runs {
    is_retrace = run.all(bead => layers.fresh.any(other => is_over(bead, other)))
    if is_retrace { layers.retraces.push(run) } else { layers.add_fresh(run) }
  }

  layers
}

// An earlier run that's all over the new one turns out to be a retrace.
fn Layers.add_fresh(edit self, run: [Vector]) {
  @retraces.extend(@fresh.filter(other => is_all_over(other, run)))
  @fresh.retain(other => not is_all_over(other, run))
  @fresh.push(run)
}

pub fn is_all_over(ink: [Vector], run: [Vector]) -> Bool { ink.all(bead => is_over(bead, run)) }

pub fn touches(ink: [Vector], run: [Vector]) -> Bool {
  // is_over is the quicker test, and rules out most beads.
  ink.any(bead => is_over(bead, run) and gap_from(bead, run) <= touching)
}

// Follows ink along another run from the start of both, for as long as it keeps beside that and
// goes the same way. For each bead of the ink, gives the first of the run's that it can be beside.
fn followed(ink: [Vector], run: [Vector]) -> List<Int> {
  var positions = List<Int>()
  var position = 0
  for bead in ink {
    limit = min(position + shortcut + 1, run.size)
    while position < limit and not is_beside(bead, run, position) { position += 1 }
    if position == limit { break }
    positions.push(position)
  }

  positions
}

// Whether ink keeps beside a run from the start of both, for a long way or until it all but ends.
pub fn goes_along(ink: [Vector], run: [Vector]) -> Bool {
  followed(ink, run).size >= min(long_way, ink.size - 2)
}

// Ink takes `size` beads to go over the whole of a run, and is `gap` away from it on average.
pub data Overlap { size: Int, gap: F64 }

pub fn overlap_of(ink: [Vector], run: [Vector]) -> Overlap? {
  positions = followed(ink, run)
  end = run[run.size - 1]
  var last = try positions.find_where(position => position + shortcut >= run.size - 1)
  for i in last + 1..positions.size {
    if ink[i].distance_to(end) < ink[last].distance_to(end) { last = i }
  }

  if ink[last].distance_to(end) > reach { return none }
  gaps = List.filled_by(last + 1, i => {
    gap_from(ink[i], run[positions[i]..min(positions[i] + shortcut + 1, run.size)])
  })

  Overlap { size: gaps.size, gap: gaps.sum() / F64(gaps.size) }
}

// This measures to the links between the beads, so that an exact overlap has no gap.
fn gap_from(place: Vector, run: [Vector]) -> F64 {
  var gap = place.distance_to(run[0])
  for i in 1..run.size { gap = min(gap, place.distance_to_link(run[i - 1], run[i])) }
  gap
}

// The beads to leave out, if the pen sets out around its own ink again at this position.
pub fn repeat_from(position: Int, run: [Vector]) -> (Int, Int)? {
  rest = run[position..]
  for start in passes_by(rest[0], run[..max(position - shortest_lap, 0)]) {
    lap = run[start..position]

    // The beginning of an unfinished lap is kept, as the overlap that closes the line.
    kept = min(2 * shortcut, lap.size / 2)
    if rest.size > kept and followed(rest, lap).size >= max(kept, rest.size - hook) {
      return (position + kept, run.size)
    }

    overlap = overlap_of(rest, lap) else continue
    if overlap.size >= lap.size / 2 { return (position, position + overlap.size) }
  }

  none
}
