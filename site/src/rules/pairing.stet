// Decides which drawn feature stands for which true one.
import ./vector { Vector }

const near_enough = 70.0

pub data Pair { truth: Vector, drawn: Vector }
pub data Pairing { pairs: List<Pair>, missed: List<Vector>, extra: List<Vector> }

pub fn is_near(truth: Vector, drawn: Vector) -> Bool {
  claim result == (drawn.distance_to(truth) <= 70.0)

  drawn.distance_to(truth) <= near_enough
}

// Makes as many near pairs as there can be, and then pairs what's left, nearest first.
pub fn pair_up(truth: [Vector], drawn: [Vector]) -> Pairing {
  // Every feature is used exactly once.
  claim is_permutation(result.pairs.map(pair => pair.truth) + result.missed, truth)
  claim is_permutation(result.pairs.map(pair => pair.drawn) + result.extra, drawn)
  claim result.missed.is_empty() or result.extra.is_empty()

  // Of two that are near each other, at least one ends up in a near pair.
  claim every place in truth {
    every other in drawn {
      if is_near(place, other) { is_served(place, other, result.pairs) }
    }
  }

  var pairs = List<Pair>()
  var true_left: List<Vector> = copy truth
  var drawn_left: List<Vector> = copy drawn
  while not true_left.is_empty() and not drawn_left.is_empty() {
    invariant every place in truth {
      every other in drawn { keeps_its_chance(place, other, pairs, true_left, drawn_left) }
    }

    spec (true_before, drawn_before, pairs_before) = (true_left, drawn_left, pairs)
    (true_index, drawn_index) = next_pair(true_left, drawn_left)
    pair = Pair { truth: true_left.remove(true_index), drawn: drawn_left.remove(drawn_index) }
    pairs.push(pair)

    // While two near ones are still waiting, the pair that's taken is a near one too.
    prove every place in truth {
      every other in drawn { keeps_its_chance(place, other, pairs, true_left, drawn_left) }
    } by {
      if is_served(place, other, pairs_before) {
        // Adding a pair takes none away.
        prove is_served(place, other, pairs)
      } else if is_near(place, other) {
        prove true_before.count_of(place) > 0 and drawn_before.count_of(other) > 0
        prove is_near(pair.truth, pair.drawn)
        prove identical(place, pair.truth) or true_left.count_of(place) > 0
        prove identical(other, pair.drawn) or drawn_left.count_of(other) > 0
      }
    }
  }

  Pairing { pairs, missed: true_left, extra: drawn_left }
}

spec fn is_served(truth: Vector, drawn: Vector, pairs: [Pair]) -> Bool {
  any pair in pairs {
    is_near(pair.truth, pair.drawn)
      and (identical(pair.truth, truth) or identical(pair.drawn, drawn))
  }
}

spec fn keeps_its_chance(
  truth: Vector,
  drawn: Vector,
  pairs: [Pair],
  true_left: [Vector],
  drawn_left: [Vector],
) -> Bool {
  is_waiting = true_left.count_of(truth) > 0 and drawn_left.count_of(drawn) > 0
  if is_near(truth, drawn) { is_served(truth, drawn, pairs) or is_waiting } else { true }
}

// Where features are crowded, the nearest pair may take the only partner that another one has. So
// of the near pairs, this picks the nearest that costs no other feature its place.
fn next_pair(truth: [Vector], drawn: [Vector]) -> (Int, Int) {
  require not truth.is_empty() and not drawn.is_empty()

  claim 0 <= result.0 < truth.size and 0 <= result.1 < drawn.size
  claim is_near(truth[result.0], drawn[result.1]) or every place in truth {
    every other in drawn { not is_near(place, other) }
  }

  if not truth.any(place => drawn.any(other => is_near(place, other))) {
    return nearest_first(truth, drawn)[0]
  }

  near = nearest_first(truth, drawn).filter(((i, j)) => is_near(truth[i], drawn[j]))
  most = most_pairs(near)
  near.first_where(((i, j)) => 1 + most_pairs(near.filter(it => it.0 != i and it.1 != j)) == most)
    else panic("some pair is part of the best pairing")
}

// Every pair of a true feature's position and a drawn one's.
fn nearest_first(truth: [Vector], drawn: [Vector]) -> List<(Int, Int)> {
  var pairs = List<(Int, Int)>()
  for i in 0..truth.size {
    for j in 0..drawn.size { pairs.push((i, j)) }
  }

  pairs.sorted_by(((i, j)) => truth[i].distance_to(drawn[j]))
}

// How many of these pairs of positions can be chosen, if no feature may be in two.
fn most_pairs(allowed: [(Int, Int)]) -> Int {
  var owners = Map<Int, Int>()
  for true_index in Set.of(allowed.map(pair => pair.0)) {
    var tried = Set<Int>()
    _ = find_partner(true_index, allowed, edit owners, edit tried)
  }

  owners.size
}

// Gives a true feature a drawn one that's free, or whose owner can move on to another.
fn find_partner(
  true_index: Int,
  allowed: [(Int, Int)],
  edit owners: Map<Int, Int>,
  edit tried: Set<Int>,
) -> Bool {
  for (i, j) in allowed {
    if i != true_index or tried.has(j) { continue }
    tried.add(j)
    if owners.get(j) is some(owner) and not find_partner(owner, allowed, edit owners, edit tried) {
      continue
    }

    owners[j] = true_index
    return true
  }

  false
}
