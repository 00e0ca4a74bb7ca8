// Drawing by keyboard. The pen is steered, since one that could only go in four directions would
// leave a sharp point at every turn.
import math { tau }
import ../rules/vector { Vector, clock_hand }
import ./game
import ./pen
import ./surface

const stride = 10.0
const turn = tau / 24.0

pub data Turtle { place: Vector, heading: F64 = tau / 4.0 }

// This is none until a key calls for it.
pub var shown: Turtle? = none

pub fn put_away() { @shown = none }

pub fn press(event: KeyEvent) {
  if not game.round.is_open() or event.ctrl or event.alt or event.meta { return }
  now = @shown else Turtle { place: end_of_sketch() }
  match event.key {
    "ArrowUp" => go_forward(now, is_drawing: not event.shift)
    "ArrowLeft" => @shown = Turtle { ..now, heading: now.heading - turn }
    "ArrowRight" => @shown = Turtle { ..now, heading: now.heading + turn }
    " " => pen.let_go(:keyboard)
    else => return
  }

  pen.hover_at(none)
  event.prevent_default()
}

fn end_of_sketch() -> Vector {
  game.round.sketch.last()?.stroke.tip.place() else game.round.puzzle.path[0]
}

// The keys keep to the frame, though the sketch that they go on from may end outside it.
fn go_forward(from: Turtle, is_drawing: Bool = true) {
  place = surface.frame.nearest_to(from.place + clock_hand(from.heading) * stride)
  @shown = Turtle { ..from, place }
  if is_drawing {
    pen.put_down(:keyboard, from.place)
    pen.move_to(:keyboard, place)
  } else {
    pen.let_go(:keyboard)
  }
}
