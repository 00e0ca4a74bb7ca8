// The mark for loops and sharp points. Half of each one's credit is for drawing it at all, and half
// is for putting it in about the right place.
import ./closeness { Percent }
import ./pairing { Pair, is_near, pair_up }
import ./vector { Vector }

pub type Verdict = found | misplaced | missed | extra

// An extra is marked where it was drawn, and the others where they truly are.
pub data Call { verdict: Verdict, place: Vector }

// Gives a verdict on each true feature of one kind, and on each drawn one that's left over.
pub fn compare(truth: [Vector], drawn: [Vector]) -> List<Call> {
  claim result.count(call => call.verdict != :extra) == truth.size
  claim result.count(call => call.verdict != :missed) == drawn.size
  claim result.size == max(truth.size, drawn.size)

  // Nothing is found unless something was drawn within 70 of it.
  claim every call in result {
    if call.verdict == :found {
      any place in drawn { place.distance_to(call.place) <= 70.0 }
    }
  }

  // And one that was drawn that near is never wasted: it can only have gone to a neighbor instead.
  claim every place in truth {
    every other in drawn {
      if other.distance_to(place) <= 70.0 {
        any call in result {
          call.verdict == :found
            and (identical(call.place, place) or other.distance_to(call.place) <= 70.0)
        }
      }
    }
  }

  pairing = pair_up(truth, drawn)
  paired = pairing.pairs.map(call_on)
  missed = pairing.missed.map(place => Call { verdict: :missed, place })
  extra = pairing.extra.map(place => Call { verdict: :extra, place })

  // Counting each part by itself saves the prover a long search.
  prove paired.count(call => call.verdict != :extra) == paired.size
    and missed.count(call => call.verdict != :extra) == missed.size
    and extra.count(call => call.verdict != :extra) == 0
    and paired.size + missed.size == truth.size
  prove paired.count(call => call.verdict != :missed) == paired.size
    and missed.count(call => call.verdict != :missed) == 0
    and extra.count(call => call.verdict != :missed) == extra.size
    and paired.size + extra.size == drawn.size

  calls = paired + missed + extra

  // Each pair's verdict is at that pair's own position.
  prove every pair in pairing.pairs {
    any call in calls { identical(call, call_on(pair)) }
  } by {
    if pairing.pairs.find_where(it => identical(it, pair)) is some(i) {
      prove identical(calls[i], call_on(pair))
    }
  }

  calls
}

fn call_on(pair: Pair) -> Call {
  Call {
    verdict: if is_near(pair.truth, pair.drawn) { :found } else { :misplaced },
    place: pair.truth,
  }
}

table halves_earned(verdict: Verdict) -> Int {
  :found            => 2
  :misplaced        => 1
  :missed or :extra => 0
}

pub fn shape_mark(calls: [Call]) -> Percent {
  claim (result == 100) == calls.all(call => call.verdict == :found)

  // Each verdict has an equal share, of which a misplaced feature earns half.
  spec found = calls.count(call => call.verdict == :found)
  spec misplaced = calls.count(call => call.verdict == :misplaced)
  claim if calls.any(call => call.verdict != :extra) {
    result == (100 * found + 50 * misplaced) / calls.size
  } else {
    result == max(100 - 50 * calls.size, 0)
  }

  // A smooth curve has nothing to find, so there each extra costs half of the mark.
  if calls.all(call => call.verdict == :extra) { return max(100 - 50 * calls.size, 0) }
  50 * calls.sum(call => halves_earned(call.verdict)) / calls.size
}
