// Turns strokes into the lines that the player meant, so that loops and sharp points can be read
// from them. Lifting the pen mustn't lose one, or make one up, and nor must going over the ink.
import ./circuits { closed_if_ends_meet }
import ./line { Line, beads_along }
import ./partners { Partners, all_partners, sure_partners }
import ./retracing { split_retraces, split_spanning_retraces }
import ./runs { End, Runs }
import ./splicing { joined }
import ./steadying { steadied }
import ./vector { Vector }

// Joins paths whose ends meet or overlap, whichever way and in whatever order they were drawn.
// Those that only go over other ink are joined to nothing, and come last.
pub fn lines_from(paths: [List<Vector>]) -> List<Line> {
  pieces = paths.filter(path => not path.is_empty()).map(path => run_along(path))

  // Corners wait until the retraces are out of the way, or one of those could make a false corner.
  // But a run that's over another may be needed to carry a third one on, so those joins come first.
  layers = split_spanning_retraces(with_sure_joins(pieces))
  runs = Runs(layers.fresh)
  chained(runs, all_partners(runs)).map(run => closed_if_ends_meet(run))
    + layers.retraces.map(run => Line { beads: beads_along(run) })
}

fn run_along(path: [Vector]) -> List<Vector> { beads_along(steadied(path)) + [path[path.size - 1]] }

// A join can make a retrace of another run, or settle a doubt, so this goes on until none is made.
fn with_sure_joins(take pieces: List<List<Vector>>) -> List<List<Vector>> {
  loop {
    count = pieces.size
    layers = split_retraces(pieces)
    runs = Runs(layers.fresh, retraces: layers.retraces)
    pieces = chained(runs, sure_partners(runs))
    if pieces.size == count { return pieces }
  }
}

// Follows each line from one free end to the other, and splices its runs into one.
fn chained(runs: Runs, partners: Partners) -> List<List<Vector>> {
  var chains = List<List<Vector>>()
  var far_ends = Set<End>()
  for start in runs.ends() {
    if partners.join_from(start) is not none or far_ends.has(start) { continue }
    var chain: List<Vector> = copy runs.leaving(start)
    var end = start.opposite()
    while partners.join_from(end) is some(join) {
      chain = joined(chain, runs.leaving(join.to), join.seam)
      end = join.to.opposite()
    }

    far_ends.add(end)
    chains.push(chain)
  }

  chains
}
