// What the browser remembers between visits.
import storage
import ../rules/arrangement { Arrangement }
import ../rules/drafts { Drafts }
import ../rules/marks { Marks }
import ../rules/pace { Ink }
import ../rules/progress { Progress }
import ../rules/tour

live slot = storage.slot("progress", Progress {})
pub live progress = @slot.value

// Only the tour's marks are kept.
pub fn record(arrangement: Arrangement, marks: Marks) {
  index = tour.index_of(arrangement) else return
  @slot.change(it => it.record(tour.levels[index].title, marks))
}

// If the browser won't store these, they still last until the page is closed.
live drafts = storage.slot("sketches", Drafts {}, shows_notice: false)

pub fn sketch_for(arrangement: Arrangement) -> List<Ink> { @drafts.value.sketch_for(arrangement) }

pub fn keep_sketch(arrangement: Arrangement, sketch: List<Ink>) {
  @drafts.change(it => it.keep(arrangement, sketch))
}
