// The round that's being played.
import ../rules/challenges { Go }
import ../rules/features { features_of }
import ../rules/ink { Ink, strokes_of }
import ../rules/marks { lines_of }
import ../rules/progress { Progress }
import ../rules/puzzle { Puzzle }
import ../rules/round { Edit, Round }
import ../rules/tour
import ./address
import ./challenge
import ./pen
import ./saved
import ./turtle
import ./wheel

pub var round = resumed(opening_puzzle())

// A go on the tour is safe from the moment that it's handed in, however the player then leaves.
tested claim if @round.report is some(report) {
  if tour.index_of(@round.puzzle.arrangement()) is some(index) {
    saved.progress.best.get(tour.levels[index].title) is some(kept)
      and kept.stars() >= report.marks().stars()
  }
}

// This is apart, so that the sketch isn't read again when the eraser is switched, or takes nothing.
live strokes = strokes_of(@round.sketch)

// What the game sees in the sketch, which the player is shown before handing it in.
pub live drawn_features = features_of(lines_of(@strokes))

pub fn change_sketch(change: Edit) {
  pen.lift()
  before = copy @round.sketch
  @round.apply(change)

  // An edit that does nothing mustn't replace what another tab has kept.
  if @round.sketch != before { keep_sketch(@round.sketch) }
  if change is :clear | :undo | :redo { turtle.put_away() }
}

pub fn toggle_eraser() {
  is_wanted = not @round.is_erasing
  pen.lift()
  @round.switch_eraser(is_wanted)
}

fn keep_sketch(sketch: List<Ink>) {
  if challenge.turn is some(turn) {
    saved.keep_challenge_sketch(turn, sketch)
  } else {
    saved.keep_sketch(@round.puzzle.arrangement(), sketch)
  }
}

pub type Phase = sketching | rolling | marked

pub live phase: Phase = if @round.is_open() {
  :sketching
} else if not wheel.has_traced_all {
  :rolling
} else {
  :marked
}

// While the wheel rolls, the tour is shown as it was, or its tile would give the answer away.
var progress_before = Progress {}
pub live shown_progress = if @phase == :rolling { @progress_before } else { saved.progress }

fn opening_puzzle() -> Puzzle {
  address.linked_puzzle() else tour.levels[saved.progress.first_unplayed() else 0].puzzle()
}

fn resumed(take puzzle: Puzzle) -> Round { Round(puzzle, saved.sketch_for(puzzle.arrangement())) }

pub fn start(take puzzle: Puzzle, is_blank: Bool = false) {
  pen.lift()
  challenge.leave()
  address.follow(puzzle.arrangement())
  put_on_board(if is_blank { Round(puzzle, []) } else { resumed(puzzle) })
}

pub fn put_on_board(take next: Round) {
  turtle.put_away()
  @round = next
  wheel.set_up()
  Window.scroll_into_view("board")
}

pub fn try_again() { start(@round.puzzle, is_blank: true) }

pub fn hand_in() {
  pen.lift()
  if not @round.is_open() { return }
  @round.hand_in()
  report = @round.report else return
  @progress_before = saved.progress

  // This comes first, so that the go can have the sketch's room in storage.
  keep_sketch([])
  if challenge.is_on {
    if not challenge.hand_in(Go { sketch: @round.sketch, marks: report.marks() }) { return }
  } else {
    saved.record(@round.puzzle.arrangement(), report.marks())
  }

  wheel.roll_to_end()
}
