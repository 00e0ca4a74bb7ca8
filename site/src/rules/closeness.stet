// The mark for closeness. It's measured both ways, so that neither a scribble over everything nor
// one careful inch does well.
import ./line { Line }
import ./vector { Vector }

// A gap of this much costs nothing, and one of `hopeless_gap` earns nothing.
pub const free_gap = 15
const hopeless_gap = 65

pub type Percent = Int where 0 <= it <= 100

// How well the ink covers the true curve, and how well it keeps to it.
pub data Closeness { coverage: Percent, accuracy: Percent }

pub fn closeness_of(sketch: [Line], truth: Line) -> Closeness {
  spec all_ink = sketch.flat_map(line => line.beads)
  claim result.coverage == score(truth.beads, all_ink)
  claim result.accuracy == score(all_ink, truth.beads)

  ink = sketch.flat_map(line => line.beads)
  Closeness { coverage: score(truth.beads, ink), accuracy: score(ink, truth.beads) }
}

pub fn Closeness.mark(self) -> Percent {
  // It's their product, rounded down. So it's never more than either, and only 100 if both are.
  claim 100 * result <= @coverage * @accuracy < 100 * (result + 1)

  @coverage * @accuracy / 100
}

// How well some beads keep to the others, as the average of their credit.
fn score(beads: [Vector], others: [Vector]) -> Percent {
  claim if not beads.is_empty() {
    result == beads.sum(bead => credit(gap_from(bead, others))) / beads.size
  }

  claim if not beads.is_empty() and every bead in beads { is_within(15.0, bead, others) } {
    result == 100
  }

  claim if result == 100 {
    not beads.is_empty() and every bead in beads { is_within(15.51, bead, others) }
  }

  claim if every bead in beads { not is_within(64.51, bead, others) } { result == 0 }

  if beads.is_empty() {
    0
  } else {
    beads.sum(bead => credit(gap_from(bead, others))) / beads.size
  }
}

spec fn is_within(distance: F64, bead: Vector, others: [Vector]) -> Bool {
  any other in others { bead.distance_to(other) <= distance }
}

// How far a bead is from the nearest of the others, to the nearest unit.
fn gap_from(bead: Vector, others: [Vector]) -> Int {
  claim 0 <= result <= 65
  claim result == 65 or is_within(F64(result) + 0.51, bead, others)
  claim not is_within(F64(result) - 0.51, bead, others)

  var nearest = F64(hopeless_gap)
  for at, other in others {
    invariant 0.0 <= nearest <= 65.0
    invariant nearest == 65.0 or is_within(nearest, bead, others)
    invariant every earlier in others[..at] {
      not is_clearly_under(bead.distance_to(earlier), nearest)
    }

    if (other.x - bead.x).abs() < nearest {
      distance = bead.distance_to(other)
      if distance < nearest {
        prove every earlier in others[..at] {
          not is_clearly_under(bead.distance_to(earlier), distance)
        } by {
          stays_clear(bead.distance_to(earlier), nearest, distance)
        }

        nearest = distance
      }
    } else {
      proof is_no_nearer(other.x - bead.x, other.y - bead.y, nearest)
    }
  }

  gap = nearest.round().to_int_clamped(0, hopeless_gap)
  prove nearest <= F64(gap) + 0.51
  prove every other in others { not (bead.distance_to(other) <= F64(gap) - 0.51) } by {
    prove F64(gap) - 0.51 < nearest - 0.001
  }

  gap
}

spec fn is_clearly_under(distance: F64, limit: F64) -> Bool { distance < limit - 0.001 }

proof fn stays_clear(distance: F64, before: F64, after: F64) {
  require 0.0 <= after < before <= 65.0 and not is_clearly_under(distance, before)
  claim not is_clearly_under(distance, after)
}

proof fn is_no_nearer(across: F64, down: F64, limit: F64) {
  require 0.0 <= limit <= 65.0 and not (across.abs() < limit)
  claim not is_clearly_under((across * across + down * down).sqrt(), limit)
}

fn credit(gap: Int) -> Percent {
  claim result == if gap <= 15 { 100 } else if gap >= 65 { 0 } else { 2 * (65 - gap) }

  100 * (hopeless_gap - gap.clamp(free_gap, hopeless_gap)) / (hopeless_gap - free_gap)
}
