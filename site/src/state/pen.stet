// The stroke that's being drawn. It joins the sketch when the pen comes up.
import ../rules/pace { Ink, Pace }
import ../rules/stroke { Point, Stroke }
import ../rules/vector { Vector }
import ./game

pub type Holder = pointer(id: Int) | keyboard

// Only whoever put the pen down can move it or lift it, so a second finger does no harm.
pub var held: (Holder, Stroke, Pace)? = none

pub fn put_down(holder: Holder, place: Vector) {
  // A keyboard's stroke stays open between keys, so a pointer has to be able to take over.
  if holder != :keyboard { let_go(:keyboard) }
  if @held is none and game.round.is_open() {
    @held = (holder, Stroke(Point.nearest(place)), Pace(place))
  }
}

pub fn move_to(holder: Holder, place: Vector) {
  (owner, stroke, pace) = @held else return
  if owner == holder {
    @held = (owner, stroke.extended_to(Point.nearest(place)), pace.moved_to(place))
  }
}

pub fn let_go(holder: Holder) {
  if @held is some((owner, _, _)) and owner == holder { lift() }
}

pub fn lift() {
  (holder, stroke, pace) = @held.take() else return

  // The keys can't be pressed more slowly to any effect, even where they jump onto the board.
  is_too_quick = pace.is_too_quick and holder != :keyboard
  if stroke.has_moved() { game.change_sketch(:add(Ink { stroke, is_too_quick })) }
}

// A keyboard's stroke stays open between keys, and would be lost with the page.
task lift_on_leaving {
  loop {
    await Window.wait_for(["pagehide", "visibilitychange"])
    lift()
  }
}
