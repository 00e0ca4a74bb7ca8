// The unfinished sketches: one for each level of the tour, and one for the other puzzle that was
// drawn on last.
import json { Json }
import ./arrangement { Arrangement }
import ./ink { Ink }
import ./tour

pub data Drafts { sketches: Map<Arrangement, List<Ink>> = Map() }
pub Drafts is Json

pub fn Drafts.sketch_for(self, arrangement: Arrangement) -> List<Ink> {
  @sketches.get(arrangement) else []
}

// To keep a blank sketch is to forget the puzzle's own.
pub fn Drafts.keep(edit self, arrangement: Arrangement, sketch: List<Ink>) {
  claim @sketch_for(arrangement) == sketch

  // A sketch never turns up on another puzzle, and is only lost to ink on another in free play.
  spec is_new_free_play = not sketch.is_empty() and tour.index_of(arrangement) is none
  claim every other: Arrangement {
    if other == arrangement {
      true
    } else if is_new_free_play and tour.index_of(other) is none {
      @sketch_for(other).is_empty()
    } else {
      @sketch_for(other) == old @sketch_for(other)
    }
  }

  if sketch.is_empty() {
    _ = @sketches.swap_remove(arrangement)
    return
  }

  if tour.index_of(arrangement) is none {
    @sketches.retain((other, _) => tour.index_of(other) is not none)
  }

  @sketches[arrangement] = sketch
}

// What the browser stores is the whole of each stroke, so a sketch earns the same marks after it.
pub proof fn reads_back(drafts: Drafts) {
  claim json.try_decode<Drafts>(json.encode(drafts)) == drafts
}
