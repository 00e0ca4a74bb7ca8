// The mark for loops and sharp points. Half of each one's credit is for drawing it at all, and half
// is for putting it in about the right place.
import ./closeness { Percent }
import ./vector { Vector }

const near_enough = 70.0

pub type Verdict = found | misplaced | missed | extra

// An extra is marked where it was drawn, and the others where they truly are.
pub data Call { verdict: Verdict, place: Vector }

// Pairs the true features of one kind with the drawn ones, starting with the nearest pair.
pub fn compare(truth: [Vector], drawn: [Vector]) -> List<Call> {
  claim result.count(call => call.verdict != :extra) == truth.size
  claim result.count(call => call.verdict != :missed) == drawn.size
  claim result.size == max(truth.size, drawn.size)

  var calls = List<Call>()
  var true_left: List<Vector> = copy truth
  var drawn_left: List<Vector> = copy drawn
  while not true_left.is_empty() and not drawn_left.is_empty() {
    (true_index, drawn_index) = nearest_pair(true_left, drawn_left)
    place = true_left.remove(true_index)
    is_near = drawn_left.remove(drawn_index).distance_to(place) <= near_enough
    calls.push(Call { verdict: if is_near { :found } else { :misplaced }, place })
  }

  for place in true_left { calls.push(Call { verdict: :missed, place }) }
  for place in drawn_left { calls.push(Call { verdict: :extra, place }) }
  calls
}

fn nearest_pair(these: [Vector], those: [Vector]) -> (Int, Int) {
  var best = (0, 0)
  for i, this in these {
    for j, that in those {
      if this.distance_to(that) < these[best.0].distance_to(those[best.1]) { best = (i, j) }
    }
  }

  best
}

table halves_earned(verdict: Verdict) -> Int {
  :found            => 2
  :misplaced        => 1
  :missed or :extra => 0
}

pub fn shape_mark(calls: [Call]) -> Percent {
  claim (result == 100) == calls.all(call => call.verdict == :found)

  // A smooth curve has nothing to find, so there each extra costs half of the mark.
  if calls.all(call => call.verdict == :extra) { return max(100 - 50 * calls.size, 0) }
  50 * calls.sum(call => halves_earned(call.verdict)) / calls.size
}
