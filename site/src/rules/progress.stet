// The player's best marks on each level of the tour.
import json { Json }
import ./marks { Marks }
import ./tour { levels }

// The keys are the levels' titles.
pub data Progress { best: Map<Text, Marks> = Map() }
pub Progress is Json

pub fn Progress.record(edit self, title: Str, marks: Marks) {
  // The best go is the one with the most stars, and then the highest total. A tie keeps the first.
  // So playing again never costs a star, on this level or any other.
  claim @best.get(title) == match old @best.get(title) {
    some(earlier) if not beats(marks, earlier) => earlier
    else => marks
  }

  claim every other: Text { other == title or @best.get(other) == old @best.get(other) }

  if @best.get(title) is some(best) and rank(best) >= rank(marks) { return }
  @best[title] = marks
}

spec fn beats(new: Marks, earlier: Marks) -> Bool {
  if new.stars() != earlier.stars() { return new.stars() > earlier.stars() }
  new.closeness + new.shape > earlier.closeness + earlier.shape
}

fn rank(marks: Marks) -> (Int, Int) { (marks.stars(), marks.closeness + marks.shape) }

pub fn Progress.stars(self) -> Int { levels.sum(level => @best.get(level.title)?.stars() else 0) }

pub fn Progress.first_unplayed(self) -> Int? {
  levels.find_where(level => not @best.has(level.title))
}
