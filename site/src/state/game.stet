// The round that's being played, and the rolling of its wheel.
import math { pi }
import ../rules/challenges { Go }
import ../rules/features { features_of }
import ../rules/ink { Ink, strokes_of }
import ../rules/marks { lines_of }
import ../rules/progress { Progress }
import ../rules/puzzle { Puzzle }
import ../rules/round { Edit, Round }
import ../rules/tour
import ./address
import ./challenge
import ./pen
import ./saved
import ./turtle

pub var round = resumed(opening_puzzle())

// Where the wheel is, and how much of the true curve shows.
pub var step = 0
pub var traced_step = 0

live track = @round.puzzle.arrangement().track

// Until the sketch is handed in, no more of the answer shows than the nudge does.
tested claim if @round.is_open() { @step <= @traced_step <= @track.nudge_step() }

// A go on the tour is safe from the moment that it's handed in, however the player then leaves.
tested claim if @round.report is some(report) {
  if tour.index_of(@round.puzzle.arrangement()) is some(index) {
    saved.progress.best.get(tour.levels[index].title) is some(kept)
      and kept.stars() >= report.marks().stars()
  }
}

// This is apart, so that the sketch isn't read again when the eraser is switched, or takes nothing.
live strokes = strokes_of(@round.sketch)

// What the game sees in the sketch, which the player is shown before handing it in.
pub live drawn_features = features_of(lines_of(@strokes))

pub fn change_sketch(change: Edit) {
  pen.lift()
  before = copy @round.sketch
  @round.apply(change)

  // An edit that does nothing mustn't replace what another tab has kept.
  if @round.sketch != before { keep_sketch(@round.sketch) }
  if change is :clear | :undo | :redo { turtle.put_away() }
}

pub fn toggle_eraser() {
  is_wanted = not @round.is_erasing
  pen.lift()
  @round.switch_eraser(is_wanted)
}

fn keep_sketch(sketch: List<Ink>) {
  if challenge.turn is some(turn) {
    saved.keep_challenge_sketch(turn, sketch)
  } else {
    saved.keep_sketch(@round.puzzle.arrangement(), sketch)
  }
}

pub type Phase = sketching | rolling | marked

pub live phase: Phase = if @round.is_open() {
  :sketching
} else if @traced_step < @track.last_step() {
  :rolling
} else {
  :marked
}

// While the wheel rolls, the tour is shown as it was, or its tile would give the answer away.
var progress_before = Progress {}
pub live shown_progress = if @phase == :rolling { @progress_before } else { saved.progress }

fn opening_puzzle() -> Puzzle {
  address.linked_puzzle() else tour.levels[saved.progress.first_unplayed() else 0].puzzle()
}

fn resumed(take puzzle: Puzzle) -> Round { Round(puzzle, saved.sketch_for(puzzle.arrangement())) }

pub fn start(take puzzle: Puzzle, is_blank: Bool = false) {
  pen.lift()
  challenge.leave()
  address.follow(puzzle.arrangement())
  put_on_board(if is_blank { Round(puzzle, []) } else { resumed(puzzle) })
}

// A round that has been handed in is shown with its wheel stopped.
pub fn put_on_board(take next: Round) {
  roll_to_end.stop()
  nudge.stop()
  turtle.put_away()
  @round = next
  @step = 0
  @traced_step = 0
  Window.scroll_into_view("board")
  if @round.is_open() { nudge(500ms) } else { skip_to_end() }
}

pub fn try_again() { start(@round.puzzle, is_blank: true) }

pub fn hand_in() {
  pen.lift()
  if not @round.is_open() { return }
  @round.hand_in()
  report = @round.report else return
  @progress_before = saved.progress

  // This comes first, so that the go can have the sketch's room in storage.
  keep_sketch([])
  if challenge.is_on {
    if not challenge.hand_in(Go { sketch: @round.sketch, marks: report.marks() }) { return }
  } else {
    saved.record(@round.puzzle.arrangement(), report.marks())
  }

  nudge.stop()
  roll_to_end()
}

// Stops the wheel at any step of the journey, but only once the sketch has been handed in.
pub fn wind_to(wanted: Int) {
  if @round.is_open() { return }
  roll_to_end.stop()
  show_step(wanted)
}

pub fn skip_to_end() { wind_to(@track.last_step()) }

pub action roll_to_end() {
  restart if running

  @step = 0
  await roll_to(@track.last_step(), 3s + 6ms * @round.puzzle.line.beads.size)
}

task first_nudge {
  if @round.is_open() { nudge(500ms) }
}

// Rolls a little way and back again, which leaves the very beginning of the curve.
pub action nudge(delay: Duration) {
  restart if running

  await sleep(delay)
  await roll_to(@track.nudge_step(), 700ms)
  await roll_to(0, 700ms)
}

fn show_step(shown: Int) {
  @step = shown
  @traced_step = max(@traced_step, shown)
}

fn roll_to(goal: Int, time: Duration) {
  if Window.matches_media("(prefers-reduced-motion: reduce)") {
    show_step(goal)
    await sleep(700ms)
    return
  }

  from = @step
  var progress = 0.0
  var last_frame = await Window.next_frame()
  while progress < 1.0 {
    now = await Window.next_frame()

    // A hidden tab gets no frames, so a long gap counts as a short one.
    progress = min(progress + min(now - last_frame, 250.0) / F64(time.ms()), 1.0)
    last_frame = now
    eased = (1.0 - (pi * progress).cos()) / 2.0
    show_step(from + (F64(goal - from) * eased).round().to_int_clamped())
  }
}
