// What the browser remembers between visits.
import storage
import ../rules/arrangement { Arrangement }
import ../rules/challenge_drafts { ChallengeDrafts, Turn }
import ../rules/challenges { Challenge, Challenges }
import ../rules/drafts { Drafts }
import ../rules/ink { Ink }
import ../rules/lineup { Lineup }
import ../rules/marks { Marks }
import ../rules/progress { Progress }
import ../rules/scorecard { Scorecard }

live slot = storage.slot("progress", Progress {})
pub live progress = @slot.value

pub fn record(title: Str, marks: Marks) { @slot.change(it => it.record(title, marks)) }

// If the browser won't store these, they still last until the page is closed.
live drafts = storage.slot("sketches", Drafts {}, shows_notice: false)

pub fn sketch_for(arrangement: Arrangement) -> List<Ink> { @drafts.value.sketch_for(arrangement) }

pub fn keep_sketch(arrangement: Arrangement, sketch: List<Ink>) {
  @drafts.change(it => it.keep(arrangement, sketch))
}

live shelf = storage.slot("challenges", Challenges())
pub live challenges = @shelf.value

pub fn open_challenge(lineup: Lineup, friend: Scorecard?) {
  @shelf.change(it => it.open(lineup, friend))
  kept = @challenges.kept
  @challenge_drafts.change(it => it.tidy(kept))
}

// This goes by what's stored now, even if this tab hasn't heard of another's hand-in.
pub fn record_go(played: Challenge) -> Bool { @shelf.change(it => it.record(played)) }

live challenge_drafts = storage.slot("challenge-sketches", ChallengeDrafts {}, shows_notice: false)

pub fn challenge_sketch_for(turn: Turn) -> List<Ink> { @challenge_drafts.value.sketch_for(turn) }

pub fn keep_challenge_sketch(turn: Turn, sketch: List<Ink>) {
  @challenge_drafts.change(it => it.keep(turn, sketch))
}
