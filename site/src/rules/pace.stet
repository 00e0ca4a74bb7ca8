// Watches the places that a pen is reported at, to tell whether it went too quickly to be read
// well. A stroke can't tell, since it keeps only its bends.
import ./vector { Vector }

// A pen is too quick if it turns by more than this many degrees, at either end of a wider gap.
const widest_gap = 20.0
const sharpest_turn = 30.0

// Places are worked out from pixels, so equal ones can differ by this much.
const rounding = 0.001

pub type Pace { place: Vector, last_move: Vector? = none, pub readonly is_too_quick: Bool = false }

pub fn Pace.new(start: Vector) -> Pace { Pace { place: start } }

pub fn Pace.moved_to(self, place: Vector) -> Pace {
  // Slowing down afterward doesn't mend a stroke.
  claim if @is_too_quick { result.is_too_quick }

  move = place - @place
  if move.length() <= rounding { return self }
  is_rushed = @last_move is some(last)
    and max(last.length(), move.length()) > widest_gap + rounding
    and last.degrees_to(move) > sharpest_turn + rounding
  Pace { place, last_move: move, is_too_quick: @is_too_quick or is_rushed }
}
