// Chooses which end of which run is joined to which.
import ./circuits { shortest_circuit }
import ./heading { alikeness }
import ./retracing { is_all_over, touches }
import ./seams { Seam, meeting_seam, overlap_seam }
import ./vector { Vector }

// Ends meet exactly if they're no further apart than rounding to whole units can make them.
const same_place = 1.5

// A seam that costs less than this has no gap to speak of, and trims nothing.
const touching_cost = 1.0

// A retrace at a run's end is over no more of the run than its own length, and this many beads.
const tail_margin = 30

// Where several ends meet, doubling back counts as this much more distance than going straight on.
const doubling_back = 8.0

// Plain joins make no corners, and leave an end free if it can't have its first choice. There, the
// runs that come after the fresh ones are each all over another.
pub type Joins = plain(fresh_count: Int) | all

pub fn other_end(end: Int) -> Int { end ^ 1 }

// Gives each end at most one partner. The best fits of the whole sketch are made first, so that an
// end isn't taken by a stroke that merely passes by.
pub fn partners_among(runs: [List<Vector>], joins: Joins) -> Map<Int, (Int, Seam)> {
  var choices = List<(Int, Int, Seam)>()
  for a in 0..runs.size {
    for b in a + 1..runs.size {
      (first, second) = (runs[other_end(a)], runs[b])
      seam = overlap_seam(first, second) else meeting_seam(first, second) else continue
      if joins is :plain(fresh_count) and b / 2 >= fresh_count {
        if not needs_retrace(first, second, seam, a / 2 < fresh_count) { continue }
      }

      choices.push((a, b, seam))
    }
  }

  choices = without_strays(choices, runs)
  choices.sort_by(((a, b, seam)) => {
    seam.cost
      + if seam.kind == :overlap { 0.0 } else { doubling_back * alikeness(runs[a], runs[b]) }
  })

  // A line isn't joined to itself here, so each free end has another at the far end of its line.
  var far = List.filled_by(runs.size, end => other_end(end))
  var partners = Map<Int, (Int, Seam)>()
  var have_chosen = Set<Int>()
  for (a, b, seam) in choices {
    is_doubtful = seam.kind == :corner or have_chosen.has(a) or have_chosen.has(b)
    have_chosen.add(a)
    have_chosen.add(b)
    if (joins is :plain(_) and is_doubtful) or partners.has(a) or partners.has(b) or far[a] == b {
      continue
    }

    // Overlaps at both ends of a run mustn't trim it away altogether.
    if trimmed_at(other_end(a), partners) + seam.from_first >= runs[a].size { continue }
    if trimmed_at(other_end(b), partners) + seam.from_second >= runs[b].size { continue }
    partners[a] = (b, seam)
    partners[b] = (a, Seam { ..seam, from_first: seam.from_second, from_second: seam.from_first })
    (far_a, far_b) = (far[a], far[b])
    far[far_a] = far_b
    far[far_b] = far_a
  }

  partners
}

// Ends that meet exactly may have to wait, to make a corner or to close a line. Meanwhile, neither
// may be taken by a run that doesn't touch its own.
fn without_strays(choices: [(Int, Int, Seam)], runs: [List<Vector>]) -> List<(Int, Int, Seam)> {
  var met = Set<Int>()
  for (a, b, _) in choices {
    can_join = b != other_end(a) or runs[a].size >= shortest_circuit
    if can_join and runs[a][0].distance_to(runs[b][0]) <= same_place {
      met.add(a)
      met.add(b)
    }
  }

  choices.filter(((a, b, _)) => not (met.has(a) or met.has(b)) or touches(runs[a], runs[b]))
}

// A seam moves ink, which can take it off the ink that it was over. So a retrace is only joined to
// an end that it touches, or to fresh ink that it leads further.
fn needs_retrace(first: [Vector], retrace: [Vector], seam: Seam, is_first_fresh: Bool) -> Bool {
  if seam.kind == :straight_on and seam.cost < touching_cost { return true }
  tail = first[max(first.size - retrace.size - tail_margin, 0)..]
  is_first_fresh and not is_all_over(retrace, tail)
}

fn trimmed_at(end: Int, partners: Map<Int, (Int, Seam)>) -> Int {
  if partners.get(end) is some((_, seam)) { seam.from_first } else { 0 }
}
