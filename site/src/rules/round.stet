// One go at one puzzle: the player sketches, and then hands the sketch in.
import extra/undo
import ./ink { Ink, strokes_of }
import ./marks { Report, report_on }
import ./puzzle { Puzzle }
import ./rub { Rub }

const undo_steps = 100

pub type Edit = add(Ink) | rub(Rub) | clear | undo | redo

pub type Round {
  pub readonly puzzle: Puzzle,
  pub readonly sketch: List<Ink> = [],
  pub readonly history: undo.History<List<Ink>>,
  pub readonly report: Report? = none,
  pub readonly is_erasing: Bool = false,
}
  claim @history.max_steps >= undo_steps
  // The eraser is never on with nothing to rub out, or once the sketch has been handed in.
  claim if @is_erasing { not @sketch.is_empty() and @report is none }
  // The marks are always those of the sketch that's on the board, however quick it was.
  claim if @report is some(report) { identical(report, report_on(strokes_of(@sketch), @puzzle)) }

// A sketch that was kept is drawn again, so that Undo can take off each of its strokes.
pub fn Round.new(take puzzle: Puzzle, kept: [Ink]) -> Round {
  claim result.is_open() and identical(result.puzzle, old puzzle) and result.sketch == kept
  claim not result.is_erasing

  var round = Round {
    puzzle,
    history: undo.History<List<Ink>>.new(max_steps: undo_steps + kept.size),
  }

  for ink in kept { round.apply(:add(ink)) }
  round
}

pub fn Round.is_open(self) -> Bool { @report is none }

pub fn Round.apply(edit self, change: Edit) {
  // Nobody can touch up a sketch after seeing the answer.
  claim if not old @is_open() { identical(self, old self) }

  // Until then, a stroke goes on the board just as it was drawn.
  claim identical(@puzzle, old @puzzle) and @is_open() == old @is_open()
  claim if @is_open() and change is :add(ink) { @sketch == old @sketch + [ink] }
  claim if @is_open() and change is :rub(rub) { @sketch == rub.left() }
  claim if @is_open() and change is :clear { @sketch.is_empty() }

  // Undo takes back the whole of a rub, and one that takes no ink isn't a step.
  claim if @is_open() and change is :undo { @sketch == undone(old @history, old @sketch) }
  claim if change is :rub(_) {
    if @sketch == old @sketch {
      identical(@history, old @history)
    } else {
      undone(@history, @sketch) == old @sketch
    }
  }

  // Only a blank sketch turns the eraser off, and no edit turns it on.
  claim @is_erasing == (old @is_erasing and not @sketch.is_empty())

  if not @is_open() { return }
  match change {
    :add(ink) => @history.change(edit @sketch, it => it.push(ink))
    :rub(rub) => @history.change(edit @sketch, it => { it = rub.left() })
    :clear => @history.change(edit @sketch, it => it.clear())
    :undo => @history.undo(edit @sketch)
    :redo => @history.redo(edit @sketch)
  }

  if @sketch.is_empty() { @is_erasing = false }
}

spec fn undone(history: undo.History<List<Ink>>, sketch: List<Ink>) -> List<Ink> {
  var steps = history, earlier = sketch
  _ = steps.undo(edit earlier)
  earlier
}

pub fn Round.switch_eraser(edit self, is_on: Bool) {
  claim @is_erasing == (is_on and @is_open() and not @sketch.is_empty())
  claim identical(self, Round { ..old self, is_erasing: @is_erasing })

  @is_erasing = is_on and @is_open() and not @sketch.is_empty()
}

pub fn Round.hand_in(edit self) {
  claim identical(@sketch, old @sketch) and identical(@puzzle, old @puzzle)
  claim if not @sketch.is_empty() { not @is_open() }

  @is_erasing = false
  if not @sketch.is_empty() { @report = report_on(strokes_of(@sketch), @puzzle) }
}
