// What the browser remembers between visits.
import storage
import ../rules/arrangement { Arrangement }
import ../rules/marks { Marks }
import ../rules/progress { Progress }
import ../rules/tour

live slot = storage.slot("progress", Progress {})
pub live progress = @slot.value

// Only the tour's marks are kept.
pub fn record(arrangement: Arrangement, marks: Marks) {
  index = tour.index_of(arrangement) else return
  @slot.change(it => it.record(tour.levels[index].title, marks))
}
