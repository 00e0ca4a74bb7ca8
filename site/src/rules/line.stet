// A line is a stroke, or several that meet end to end, as beads that are evenly spaced along it.
// Everything that's scored is measured on lines, so ink counts by its length alone.
import ./vector { Vector }

pub const spacing = 4.0

pub data Line { beads: List<Vector>, is_closed: Bool = false }

// The bead at a position, which on a closed line may have gone around past either end.
pub fn Line.bead(self, position: Int) -> Vector {
  @beads[if @is_closed { position.floor_mod(@beads.size) } else { position }]
}

pub fn length_of(path: [Vector]) -> F64 {
  var length = 0.0
  for i in 1..path.size { length += path[i - 1].distance_to(path[i]) }
  length
}

// Walks along a path as a pair of dividers would. Unlike a tape measure, they step over the
// trembling of a slow hand.
pub fn beads_along(path: [Vector]) -> List<Vector> {
  var last = path.first() else return []
  var beads: List<Vector> = [last]
  for i in 1..path.size {
    var from = path[i - 1]
    while last.distance_to(path[i]) >= spacing {
      last = next_bead(last, from, path[i])
      from = last
      beads.push(last)
    }
  }

  beads
}

// The place between `from` and `to` that's one spacing away from the last bead.
fn next_bead(last: Vector, from: Vector, to: Vector) -> Vector {
  direction = (to - from) / from.distance_to(to)
  aside = direction.cross(last - from)
  ahead = max(spacing * spacing - aside * aside, 0.0).sqrt()
  from + direction * (direction.dot(last - from) + ahead)
}
