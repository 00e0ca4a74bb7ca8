// Decides which drawn feature stands for which true one.
import ./vector { Vector }

const near_enough = 70.0

pub data Pair { truth: Vector, drawn: Vector }
pub data Pairing { pairs: List<Pair>, missed: List<Vector>, extra: List<Vector> }

pub fn is_near(truth: Vector, drawn: Vector) -> Bool { drawn.distance_to(truth) <= near_enough }

// Makes as many near pairs as there can be, and then pairs what's left, nearest first.
pub fn pair_up(truth: [Vector], drawn: [Vector]) -> Pairing {
  var pairs = List<Pair>()
  var true_left: List<Vector> = copy truth
  var drawn_left: List<Vector> = copy drawn
  while not true_left.is_empty() and not drawn_left.is_empty() {
    (true_index, drawn_index) = next_pair(true_left, drawn_left)
    pairs.push(Pair { truth: true_left.remove(true_index), drawn: drawn_left.remove(drawn_index) })
  }

  Pairing { pairs, missed: true_left, extra: drawn_left }
}

// Where features are crowded, the nearest pair may take the only partner that another one has. So
// of the near pairs, this picks the nearest that costs no other feature its place.
fn next_pair(truth: [Vector], drawn: [Vector]) -> (Int, Int) {
  var choices = List<(Int, Int)>()
  for i in 0..truth.size {
    for j in 0..drawn.size { choices.push((i, j)) }
  }

  choices.sort_by(((i, j)) => truth[i].distance_to(drawn[j]))
  near = choices.filter(((i, j)) => is_near(truth[i], drawn[j]))
  if near.is_empty() { return choices[0] }
  most = most_pairs(near)
  near.first_where(((i, j)) => 1 + most_pairs(near.filter(it => it.0 != i and it.1 != j)) == most)
    else panic("some pair is part of the best pairing")
}

// How many of these pairs of positions can be chosen, if no feature may be in two.
fn most_pairs(allowed: [(Int, Int)]) -> Int {
  var owners = Map<Int, Int>()
  for true_index in Set.of(allowed.map(pair => pair.0)) {
    var tried = Set<Int>()
    _ = find_partner(true_index, allowed, edit owners, edit tried)
  }

  owners.size
}

// Gives a true feature a drawn one that's free, or whose owner can move on to another.
fn find_partner(
  true_index: Int,
  allowed: [(Int, Int)],
  edit owners: Map<Int, Int>,
  edit tried: Set<Int>,
) -> Bool {
  for (i, j) in allowed {
    if i != true_index or tried.has(j) { continue }
    tried.add(j)
    if owners.get(j) is some(owner) and not find_partner(owner, allowed, edit owners, edit tried) {
      continue
    }

    owners[j] = true_index
    return true
  }

  false
}
