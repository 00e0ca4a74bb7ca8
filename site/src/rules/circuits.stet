// Closes a run that comes back to its own start, and leaves out any further laps.
import ./line { Line, beads_along }
import ./retracing { repeat_from }
import ./seams { meeting_seam }
import ./splicing { eased_to, meeting_place }
import ./vector { Vector }

// A line with fewer beads than this is a single loop or a slip, and not a whole closed curve.
pub const shortest_circuit = 40

pub fn closed_if_ends_meet(laps: [Vector]) -> Line {
  if laps.size < shortest_circuit { return Line { beads: beads_along(laps) } }
  run = without_laps(laps)
  seam = meeting_seam(run, run) else return Line { beads: beads_along(run) }
  kept = run[seam.from_second..run.size - seam.from_first]
  place = meeting_place(run, run, seam)
  circuit = eased_to(place, eased_to(place, kept).reversed()).reversed()
  Line { beads: beads_along(circuit), is_closed: true }
}

fn without_laps(laps: [Vector]) -> List<Vector> {
  var run: List<Vector> = copy laps
  var position = 0
  while position < run.size {
    if repeat_from(position, run) is some((from, to)) {
      run = run[..from] + eased_to(run[from], run[to..])
    } else {
      // A lap goes on for long enough that it needn't be looked for at every bead.
      position += 4
    }
  }

  run
}
