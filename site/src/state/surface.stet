// How much of the board shows, which is the same for every pen.
import ../rules/frame { Frame }
import ../rules/vector { Vector }
import ../rules/viewport { Viewport }
import ./game

var box = Vector {}

pub live frame = Frame.around(game.round.puzzle.arrangement().track)
pub live viewport = Viewport { frame: @frame, box: @box }

// The window can change in the middle of a stroke, so the board gives its size in pixels with each
// event that may move a pen.
pub fn set_size(width: F64, height: F64) {
  // It seldom changes, and writing the var would have the viewport worked out again at every move.
  if width != @box.x or height != @box.y { @box = Vector { x: width, y: height } }
}
