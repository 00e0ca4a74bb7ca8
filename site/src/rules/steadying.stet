// Leaves a hand's trembling out of a path, and out of its length.
import ./line { length_of }
import ./vector { Vector }

// A pen that stays this near to where it has been is only trembling.
const slack = 5.0

// Imagine that the pen drags a weight on a string. Places where the string is slack are left out,
// and the others aren't moved, so sharp points stay sharp.
pub fn steadied(path: [Vector]) -> List<Vector> {
  var weight = path.first() else return []
  var kept: List<Vector> = [weight]
  for place in path {
    distance = place.distance_to(weight)
    if distance <= slack { continue }
    weight = place + (weight - place) * (slack / distance)
    kept.push(place)
  }

  kept
}

// A slow hand's trembling mustn't add to a length, so this steps over anything as small as that.
// It stops at a place where the string goes slack for longer, since the pen turned back there.
pub fn steady_length(path: [Vector]) -> F64 {
  places = steadied(path) + [path.last() else return 0.0]
  var steps: List<Vector> = [places[0]]
  for i, place in places {
    is_turn = places.get(i + 1) is some(next) and place.distance_to(next) > 1.5 * slack
    if is_turn or place.distance_to(steps[steps.size - 1]) > 2.0 * slack { steps.push(place) }
  }

  length_of(steps + [places[places.size - 1]])
}
