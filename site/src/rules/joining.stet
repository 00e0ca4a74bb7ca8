// Turns strokes into the lines that the player meant, so that loops and sharp points can be read
// from them. Lifting the pen mustn't lose one, or make one up, and nor must going over the ink.
//
// The work is done on runs. A run is the beads along a stroke, or along several that are joined.
import ./circuits { closed_if_ends_meet }
import ./line { Line, beads_along }
import ./partners { Joins, other_end, partners_among }
import ./retracing { Layers, split_retraces, split_spanning_retraces }
import ./splicing { joined }
import ./steadying { steadied }
import ./vector { Vector }

// Joins paths whose ends meet or overlap, whichever way and in whatever order they were drawn.
// Those that only go over other ink are joined to nothing, and come last.
pub fn lines_from(paths: [List<Vector>]) -> List<Line> {
  var runs = paths.filter(path => not path.is_empty()).map(path => run_along(path))

  // Corners wait until the retraces are out of the way, or one of those could make a false corner.
  // But a run that's over another may be needed to carry a third one on, so those joins come first.
  loop {
    Layers { fresh, retraces } = split_retraces(runs)
    runs = chained(fresh + retraces, :plain(fresh.size))
    if runs.size == fresh.size + retraces.size { break }
  }

  Layers { fresh, retraces } = split_spanning_retraces(runs)
  chained(fresh, :all).map(run => closed_if_ends_meet(run))
    + retraces.map(run => Line { beads: beads_along(run) })
}

fn run_along(path: [Vector]) -> List<Vector> { beads_along(steadied(path)) + [path[path.size - 1]] }

fn chained(pieces: [List<Vector>], joins: Joins) -> List<List<Vector>> {
  // Each piece is listed twice in a row, as the run of beads that leads in from each of its ends.
  var runs = List<List<Vector>>()
  for piece in pieces { runs.extend([copy piece, piece.reversed()]) }

  partners = partners_among(runs, joins)
  var chains = List<List<Vector>>()
  var far_ends = Set<Int>()
  for start, first in runs {
    if partners.has(start) or far_ends.has(start) { continue }
    var run = copy first
    var end = other_end(start)
    while partners.get(end) is some((next, seam)) {
      run = joined(run, runs[next], seam)
      end = other_end(next)
    }

    far_ends.add(end)
    chains.push(run)
  }

  chains
}
