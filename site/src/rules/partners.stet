// Chooses which end of which run is joined to which. The best fits of the whole sketch are made
// first, so that an end isn't taken by a stroke that merely passes by.
import ./circuits { shortest_circuit }
import ./heading { alikeness }
import ./retracing { is_all_over, touches }
import ./runs { End, Runs }
import ./seams { Seam, meeting_seam, overlap_seam }

// Ends meet exactly if they're no further apart than rounding to whole units can make them.
const same_place = 1.5

// A seam that costs less than this has no gap to speak of, and trims nothing.
const touching_cost = 1.0

// A retrace at a run's end is over no more of the run than its own length, and this many beads.
const tail_margin = 30

// Where several ends meet, doubling back counts as this much more distance than going straight on.
const doubling_back = 8.0

// The line comes in along one run to `from`, crosses the seam, and goes on from `to`.
pub data Join { from: End, to: End, seam: Seam }

// The joins that have been chosen. Each end has one at most.
pub type Partners { joins: Map<End, Join> = Map(), far_ends: Map<End, End> = Map() }

pub fn Partners.join_from(self, end: End) -> Join? { @joins.get(end) }

// Makes only the joins that are beyond doubt. These are all that a retrace can take part in.
pub fn sure_partners(runs: Runs) -> Partners {
  joins = possible_joins(runs).filter(join => not is_needless_retrace(join, runs))
  ranked = best_first(without_strays(joins, runs), runs)
  paired_off(first_choices(ranked).filter(join => join.seam.kind != :corner), runs)
}

// Makes corners too, and lets an end settle for its second choice.
pub fn all_partners(runs: Runs) -> Partners {
  paired_off(best_first(without_strays(possible_joins(runs), runs), runs), runs)
}

// Each pair of ends is tried once, and that includes the two ends of one run.
fn possible_joins(runs: Runs) -> List<Join> {
  var joins = List<Join>()
  ends = runs.ends()
  for i, from in ends {
    first = runs.reaching(from)
    for to in ends[i + 1..] {
      second = runs.leaving(to)
      seam = overlap_seam(first, second) else meeting_seam(first, second) else continue
      joins.push(Join { from, to, seam })
    }
  }

  joins
}

// A seam moves ink, which can take it off the ink that it was over. So a retrace is only joined to
// an end that it touches, or to fresh ink that it leads further.
fn is_needless_retrace(join: Join, runs: Runs) -> Bool {
  // Fresh ends come first, so if either is a retrace's, then `to` is.
  if not runs.is_retrace(join.to) { return false }
  if join.seam.kind == :straight_on and join.seam.cost < touching_cost { return false }
  if runs.is_retrace(join.from) { return true }
  (fresh, retrace) = (runs.reaching(join.from), runs.leaving(join.to))
  is_all_over(retrace, fresh[max(fresh.size - retrace.size - tail_margin, 0)..])
}

// Ends that meet exactly may have to wait, to make a corner or to close a line. Meanwhile, neither
// may be taken by a run that doesn't touch its own.
fn without_strays(joins: [Join], runs: Runs) -> List<Join> {
  var met = Set<End>()
  for join in joins.filter(join => meets_exactly(join, runs)) {
    met.add(join.from)
    met.add(join.to)
  }

  joins.filter(join => {
    not (met.has(join.from) or met.has(join.to))
      or touches(runs.leaving(join.from), runs.leaving(join.to))
  })
}

// A run's own two ends only count if it's long enough to be closed.
fn meets_exactly(join: Join, runs: Runs) -> Bool {
  (a, b) = (runs.leaving(join.from), runs.leaving(join.to))
  (join.from.run != join.to.run or a.size >= shortest_circuit)
    and a[0].distance_to(b[0]) <= same_place
}

fn best_first(take joins: List<Join>, runs: Runs) -> List<Join> {
  joins.sort_by(join => join.seam.cost + turning_cost(join, runs))
  joins
}

fn turning_cost(join: Join, runs: Runs) -> F64 {
  if join.seam.kind == :overlap { return 0.0 }
  doubling_back * alikeness(runs.leaving(join.from), runs.leaving(join.to))
}

// Keeps each join that's the best for both of its ends.
fn first_choices(ranked: [Join]) -> List<Join> {
  var firsts = List<Join>(), have_chosen = Set<End>()
  for join in ranked {
    if not have_chosen.has(join.from) and not have_chosen.has(join.to) { firsts.push(join) }
    have_chosen.add(join.from)
    have_chosen.add(join.to)
  }

  firsts
}

fn paired_off(ranked: [Join], runs: Runs) -> Partners {
  var partners = Partners {}
  for join in ranked {
    if partners.has_room_for(join, runs) { partners.add(join) }
  }

  partners
}

// A line isn't joined to itself here. That's left to circuits.stet.
fn Partners.has_room_for(self, join: Join, runs: Runs) -> Bool {
  @can_give(join.from, join.seam.from_first, runs)
    and @can_give(join.to, join.seam.from_second, runs)
    and @far_end(join.from) != join.to
}

// An end has to be free, and overlaps at both ends of a run mustn't trim it away altogether.
fn Partners.can_give(self, end: End, trimmed: Int, runs: Runs) -> Bool {
  if @joins.has(end) { return false }
  trimmed_opposite = @joins.get(end.opposite())?.seam.from_first else 0
  trimmed + trimmed_opposite < runs.leaving(end).size
}

// The other free end of the line that a free end is on.
fn Partners.far_end(self, end: End) -> End { @far_ends.get(end) else end.opposite() }

fn Partners.add(edit self, join: Join) {
  (a, b) = (@far_end(join.from), @far_end(join.to))
  @far_ends[a] = b
  @far_ends[b] = a
  @joins[join.from] = join
  @joins[join.to] = Join { from: join.to, to: join.from, seam: join.seam.reversed() }
}
