// Each challenge's unfinished sketch. They're stored apart from the goes, so that saving a stroke
// is quick, and can never write over another tab's hand-in.
import json { Json }
import ./challenges { Challenge }
import ./ink { Ink }
import ./lineup { Lineup }

// One puzzle of one challenge.
pub data Turn { lineup: Lineup, index: Int }

pub data ChallengeDrafts { sketches: Map<Turn, List<Ink>> = Map() }
pub ChallengeDrafts is Json

pub fn ChallengeDrafts.sketch_for(self, turn: Turn) -> List<Ink> { @sketches.get(turn) else [] }

pub fn ChallengeDrafts.keep(edit self, turn: Turn, sketch: List<Ink>) {
  claim @sketch_for(turn) == sketch
  claim every other: Turn {
    other == turn or @sketch_for(other) == old @sketch_for(other)
  }

  if sketch.is_empty() { _ = @sketches.swap_remove(turn) } else { @sketches[turn] = sketch }
}

// Forgets each sketch that no kept challenge would come back to.
pub fn ChallengeDrafts.tidy(edit self, kept: [Challenge]) {
  claim every turn: Turn {
    if kept.any(it => it.lineup == turn.lineup and it.goes.size == turn.index) {
      @sketch_for(turn) == old @sketch_for(turn)
    } else {
      @sketch_for(turn).is_empty()
    }
  }

  @sketches.retain((turn, _) => {
    kept.any(it => it.lineup == turn.lineup and it.goes.size == turn.index)
  })
}
