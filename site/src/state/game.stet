// The round that's on the board, from its first stroke to its marks.
import ../rules/challenges { Go }
import ../rules/features { features_of }
import ../rules/ink { strokes_of }
import ../rules/marks { lines_of }
import ../rules/round { Edit, Round }
import ./course
import ./keeping
import ./pen
import ./turtle
import ./wheel

pub var round = course.opening_round()

pub type Phase = sketching | rolling | marked

pub live phase: Phase = if @round.is_open() {
  :sketching
} else if not wheel.has_traced_all {
  :rolling
} else {
  :marked
}

// This is apart, so that the sketch isn't read again when the eraser is switched, or takes nothing.
live strokes = strokes_of(@round.sketch)

// What the game sees in the sketch, which the player is shown before handing it in.
pub live drawn_features = features_of(lines_of(@strokes))

pub fn put_on_board(take next: Round) {
  turtle.put_away()
  @round = next
  wheel.set_up()
  Window.scroll_into_view("board")
}

pub fn change_sketch(change: Edit) {
  pen.lift()
  before = copy @round.sketch
  @round.apply(change)

  // An edit that does nothing mustn't replace what another tab has kept.
  if @round.sketch != before { keeping.keep_sketch(@round.sketch) }
  if change is :clear | :undo | :redo { turtle.put_away() }
}

pub fn toggle_eraser() {
  is_wanted = not @round.is_erasing
  pen.lift()
  @round.switch_eraser(is_wanted)
}

pub fn hand_in() {
  pen.lift()
  if not @round.is_open() { return }
  @round.hand_in()
  report = @round.report else return
  is_accepted = keeping.keep_go(Go { sketch: @round.sketch, marks: report.marks() })
  if is_accepted { wheel.roll_to_end() }
}
