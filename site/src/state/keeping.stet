// Decides where the round's sketch and marks are kept, which depends on what it's being played for.
import ../rules/challenge_drafts { Turn }
import ../rules/challenges { Go }
import ../rules/ink { Ink }
import ../rules/progress { Progress }
import ../rules/tour
import ./challenge
import ./course
import ./game
import ./saved

type Setting = level(title: Text) | free_play | challenge(Turn)

live setting: Setting = match (challenge.turn, course.level) {
  (some(turn), _) => :challenge(turn)
  (none, some(level)) => :level(level.title)
  (none, none) => :free_play
}

// A go on the tour is safe from the moment that it's handed in, however the player then leaves.
tested claim if game.round.report is some(report) {
  if tour.index_of(game.round.puzzle.arrangement()) is some(index) {
    saved.progress.best.get(tour.levels[index].title) is some(kept)
      and kept.stars() >= report.marks().stars()
  }
}

// While the wheel rolls, the tour is shown as it was, or its tile would give the answer away.
var progress_before = Progress {}
pub live shown_progress = if game.phase == :rolling { @progress_before } else { saved.progress }

pub fn keep_sketch(sketch: List<Ink>) {
  match @setting {
    :level(_) | :free_play => saved.keep_sketch(game.round.puzzle.arrangement(), sketch)
    :challenge(turn) => saved.keep_challenge_sketch(turn, sketch)
  }
}

// Returns false if another go counts instead, in which case that one is now on the board.
pub fn keep_go(go: Go) -> Bool {
  @progress_before = saved.progress

  // This comes first, so that the go can have the sketch's room in storage.
  keep_sketch([])
  match @setting {
    :level(title) => {
      saved.record(title, go.marks)
      true
    }
    :free_play => true
    :challenge(_) => challenge.hand_in(go)
  }
}
