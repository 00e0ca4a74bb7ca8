// The challenge that's being played, if there is one.
import widgets/toasts
import ../rules/challenge_drafts { Turn }
import ../rules/challenges { Challenge, Go }
import ../rules/lineup { Lineup, deal_lineup, is_fair, lineup_size, puzzle_at }
import ../rules/marks { Marks }
import ../rules/round { Round }
import ../rules/scorecard { Scorecard }
import ./address
import ./game
import ./pen
import ./saved

data Visit {
  own: Challenge,               // This tab's copy, from when the puzzle came up or was handed in.
  index: Int,                   // Which puzzle is on the board.
  was_late: Bool = false,       // Whether another tab's hand-in came before this one's.
  is_at_summary: Bool = false,  // The summary covers the last puzzle's result.
}

fn Visit.turn(self) -> Turn { Turn { lineup: @own.lineup, index: @index } }

var visit: Visit? = none

pub live is_on = @visit is not none
pub live current = @visit.map(it => saved.challenges.latest(it.own))
pub live turn = @visit?.turn()
pub live is_at_summary = @visit?.is_at_summary else false
pub live is_over = @current is some(it) and it.next_index() is none
pub live was_late = @visit?.was_late else false

// The board has the go that counts, or else it's open on the first puzzle that has none.
tested claim if @visit is some(it) {
  game.round.puzzle.arrangement() == it.own.lineup[it.index] and match game.round.report {
    some(report) => it.own.goes.get(it.index) is some(go)
      and go.sketch == game.round.sketch
      and go.marks == report.marks()
    none => it.own.next_index() == it.index
  }
}

// A go counts from the hand-in, but its marks don't show until the wheel has stopped.
pub fn shown_marks(kept: Challenge) -> List<Marks> {
  marks = kept.marks()
  if @visit is some(it) and it.own.lineup == kept.lineup and game.phase != :marked {
    return marks[..min(it.index, marks.size)]
  }

  marks
}

// A friend's marks for the puzzle on the board.
pub live friends_marks: Marks? = if @current?.friend is some(pairs) and @turn is some(it) {
  pairs[it.index]
} else {
  none
}

pub fn start_new() {
  kept = saved.challenges.kept.map(it => it.lineup)
  open(deal_lineup(Random.below(Int.max_value()), kept), none)
}

// What's stored may have been damaged.
pub fn come_back(lineup: Lineup) {
  if is_fair(lineup) {
    open(lineup, none)
  } else {
    toasts.show("That challenge can't be played.", kind: :warning)
  }
}

// Starts a fair challenge, or returns to it.
pub fn open(lineup: Lineup, friend: Scorecard?) {
  pen.lift()
  saved.open_challenge(lineup, friend)
  resume(saved.challenges.latest(Challenge { lineup, friend }))
}

pub fn go_on() {
  if @current is some(own) { resume(copy own) }
}

pub fn reopen(index: Int) {
  if @current is some(own) { show(Visit { own, index }) }
}

pub fn leave() { @visit = none }

fn resume(own: Challenge) {
  next = own.next_index()
  show(Visit { own, index: next else lineup_size - 1, is_at_summary: next is none })
}

fn show(next: Visit) {
  puzzle = puzzle_at(next.own.lineup, next.index)
  go: read Go? = next.own.goes.get(next.index)
  var round = Round(puzzle, go?.sketch else saved.challenge_sketch_for(next.turn()))
  if go is not none { round.hand_in() }
  @visit = next
  address.follow_challenge(next.own.lineup)
  game.put_on_board(round)
}

// Returns false if another tab's go came first, and puts that one on the board.
pub fn hand_in(go: Go) -> Bool {
  before = @visit else panic("no challenge is being played")
  played = Challenge { ..before.own, goes: before.own.goes + [go] }
  is_first = saved.record_go(played)
  after = Visit {
    own: saved.challenges.latest(played),
    index: before.index,
    was_late: not is_first,
  }

  if is_first { @visit = after } else { show(after) }
  is_first
}
