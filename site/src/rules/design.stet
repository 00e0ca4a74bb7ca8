// A design is a choice for each of an arrangement's parts. Unlike an arrangement, its parts may not
// fit together.
import random
import ./arrangement {
  Arrangement, CircleSize, HillCount, Ratio, Reach, Track, Turns, largest_size, longest_reach, rim,
}
import ./puzzle { Puzzle }
import ./tour

pub table Kind | label: Str {
  road         | "Road"
  hills        | "Hills"
  ring         | "Ring"
  wheel        | "Wheel"
  peg          | "Peg"
}

pub data Design {
  kind: Kind = :ring,
  turns: Turns = 3,
  hills: HillCount = 2,
  ratio: Ratio = Ratio { track: 5, wheel: 1 },
  reach: Reach = 7,
}

// This is none if the wheel and the track don't fit one inside the other.
pub fn Design.arrangement(self) -> Arrangement? {
  track: Track = match @kind {
    :road => :road(@turns)
    :hills => :hills(@turns, @hills)
    :ring => :ring(@ratio)
    :wheel => :wheel(@ratio)
    :peg => :peg(@ratio)
  }

  if track.has_room() { Arrangement { track, reach: @reach } } else { none }
}

pub fn deal(seed: Int, avoided: [Arrangement]) -> Puzzle {
  claim not avoided.has(result.arrangement())
  claim every other in avoided { not result.arrangement().is_like(other) }

  // A level would put the player back on the tour, and one in other sizes is no surprise.
  claim tour.index_of(result.arrangement()) is none
  claim not tour.has_one_like(result.arrangement())

  var rng = random.new(seed)
  random_puzzle(edit rng, Kind.all, avoided)
}

// Tries designs at random, and discards them until one is both fair and new.
pub fn random_puzzle(edit rng: random.Rng, kinds: [Kind], avoided: [Arrangement]) -> Puzzle {
  loop {
    arrangement = random_design(edit rng, kinds).arrangement() else continue
    if tour.has_one_like(arrangement) or avoided.any(it => arrangement.is_like(it)) { continue }
    return Puzzle(arrangement) catch _ { continue }
  }
}

// Only a dot on the rim makes sharp points, so that comes up more than its share.
fn random_design(edit rng: random.Rng, kinds: [Kind]) -> Design {
  Design {
    kind: kinds[rng.below(kinds.size)],
    turns: 2 + rng.below(3),
    hills: 1 + rng.below(3),
    ratio: Ratio { track: 1 + rng.below(largest_size), wheel: 1 + rng.below(3) },
    reach: if rng.chance(0.2) { rim } else { 1 + rng.below(longest_reach) },
  }
}
