// A run is the beads along a stroke, or along several that have been joined. These are the runs of
// one sketch, which can be followed from either end.
import ./vector { Vector }

pub type Side = start | finish

pub data End { run: Int, side: Side }

// The other end of the same run.
pub fn End.opposite(self) -> End {
  End { run: @run, side: if @side == :start { :finish } else { :start } }
}

// Every end is compared with every other, so each run is turned around just once.
type Run { forward: List<Vector>, backward: List<Vector>, is_retrace: Bool }

fn Run.new(beads: [Vector], is_retrace: Bool = false) -> Run {
  Run { forward: beads, backward: beads.reversed(), is_retrace }
}

pub type Runs { all: List<Run> }

pub fn Runs.new(fresh: [List<Vector>], retraces: [List<Vector>] = []) -> Runs {
  Runs { all: fresh.map(it => Run(it)) + retraces.map(it => Run(it, is_retrace: true)) }
}

// Those of the fresh runs come first.
pub fn Runs.ends(self) -> List<End> {
  var ends = List<End>()
  for run in 0..@all.size {
    ends.extend([End { run, side: :start }, End { run, side: :finish }])
  }

  ends
}

// A run's beads, beginning at this end.
pub fn Runs.leaving(self, end: End) -> [Vector] {
  if end.side == :start { @all[end.run].forward } else { @all[end.run].backward }
}

// A run's beads, finishing at this end.
pub fn Runs.reaching(self, end: End) -> [Vector] {
  if end.side == :start { @all[end.run].backward } else { @all[end.run].forward }
}

pub fn Runs.is_retrace(self, end: End) -> Bool { @all[end.run].is_retrace }
