// The stroke that's being drawn, or the rub that's being made. It changes the round's sketch when
// the pen comes up.
import ../rules/ink { Ink }
import ../rules/pace { Pace }
import ../rules/rub { Rub }
import ../rules/stroke { Point, Stroke }
import ../rules/vector { Vector }
import ./game
import ./surface
import ./turtle

pub type Holder = pointer(id: Int) | keyboard
pub type Work = drawing(Stroke, Pace) | rubbing(Rub)

// Only whoever put the pen down can move it or lift it, so a second finger does no harm.
pub var held: (Holder, Work)? = none

// The ink goes as it's rubbed.
pub live shown_sketch = if @held is some((_, :rubbing(rub))) {
  rub.left()
} else {
  game.round.sketch
}

// A rub can't bring back an older sketch, or carry one to another puzzle.
tested claim if @held is some((_, :rubbing(rub))) {
  game.round.is_erasing and rub.before == game.round.sketch
}

// Where the pointer is on the board, unless it has left, or the keys have been used since.
var hover: Vector? = none

pub fn hover_at(place: Vector?) { @hover = place }

// Where the eraser is rubbing, or else where it would begin.
pub live eraser_place: Vector? = if not game.round.is_erasing {
  none
} else if @held is some((_, :rubbing(rub))) {
  rub.tip
} else {
  @hover else turtle.shown?.place
}

// Ink is held at the edge of the board, since it would be marked where it can't be seen. The eraser
// and the pace still follow the hand.
fn inked_at(place: Vector) -> Point { Point.nearest(surface.viewport.nearest_shown(place)) }

pub fn put_down(holder: Holder, place: Vector) {
  // A keyboard's stroke stays open between keys, so a pointer has to be able to take over.
  if holder != :keyboard { let_go(:keyboard) }
  if @held is not none or not game.round.is_open() { return }
  @held = if game.round.is_erasing {
    (holder, :rubbing(Rub(game.round.sketch, place)))
  } else {
    (holder, :drawing(Stroke(inked_at(place)), Pace(place)))
  }
}

pub fn move_to(holder: Holder, place: Vector) {
  if edit @held is some((owner, work)) and owner == holder {
    match edit work {
      :drawing(stroke, pace) => {
        stroke = (copy stroke).extended_to(inked_at(place))
        pace = pace.moved_to(place)
      }
      :rubbing(rub) => rub.move_to(place)
    }
  }
}

pub fn let_go(holder: Holder) {
  if @held is some((owner, _)) and owner == holder { lift() }
}

pub fn lift() {
  (holder, work) = @held.take() else return
  match work {
    :drawing(stroke, pace) => {
      // The keys can't be pressed more slowly to any effect, even where they jump onto the board.
      is_too_quick = pace.is_too_quick and holder != :keyboard
      if stroke.has_moved() { game.change_sketch(:add(Ink { stroke, is_too_quick })) }
    }
    :rubbing(rub) => game.change_sketch(:rub(rub))
  }
}

// A keyboard's stroke stays open between keys, and would be lost with the page.
task lift_on_leaving {
  loop {
    await Window.wait_for(["pagehide", "visibilitychange"])
    lift()
  }
}
