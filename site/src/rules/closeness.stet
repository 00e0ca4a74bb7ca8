// The mark for closeness. It's measured both ways, so that neither a scribble over everything nor
// one careful inch does well.
import ./line { Line }
import ./vector { Vector }

// A gap of this much costs nothing, and one of `hopeless_gap` earns nothing.
pub const free_gap = 15
const hopeless_gap = 65

pub type Percent = Int where 0 <= it <= 100

// How well the ink covers the true curve, and how well it keeps to it.
pub data Closeness { coverage: Percent, accuracy: Percent }

pub fn closeness_of(sketch: [Line], truth: Line) -> Closeness {
  ink = sketch.flat_map(line => line.beads)
  Closeness {
    coverage: average_credit(gaps(truth.beads, ink)),
    accuracy: average_credit(gaps(ink, truth.beads)),
  }
}

pub fn Closeness.mark(self) -> Percent {
  claim result <= @coverage and result <= @accuracy
  claim (result == 100) == (@coverage == 100 and @accuracy == 100)

  @coverage * @accuracy / 100
}

// How far each bead is from the nearest of the others.
fn gaps(beads: [Vector], others: [Vector]) -> List<Int> {
  beads.map(bead => {
    var nearest = F64(hopeless_gap)
    for other in others {
      if (other.x - bead.x).abs() < nearest { nearest = min(nearest, bead.distance_to(other)) }
    }

    nearest.round().to_int_clamped(0, hopeless_gap)
  })
}

fn credit(gap: Int) -> Percent {
  100 * (hopeless_gap - gap.clamp(free_gap, hopeless_gap)) / (hopeless_gap - free_gap)
}

fn average_credit(all_gaps: [Int]) -> Percent {
  if all_gaps.is_empty() { 0 } else { all_gaps.sum(credit) / all_gaps.size }
}
