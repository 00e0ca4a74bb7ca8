// One go at one puzzle: the player sketches, and then hands the sketch in.
import extra/undo
import ./marks { Report, report_on }
import ./puzzle { Puzzle }
import ./stroke { Stroke }

pub type Edit = add(Stroke) | clear | undo | redo

pub type Round {
  pub readonly puzzle: Puzzle,
  pub readonly sketch: List<Stroke> = [],
  pub readonly history: undo.History<List<Stroke>> = undo.History<List<Stroke>>.new(max_steps: 100),
  pub readonly report: Report? = none,
}
  // The marks are always those of the sketch that's on the board.
  claim if @report is some(report) { identical(report, report_on(@sketch, @puzzle)) }

pub fn Round.new(take puzzle: Puzzle) -> Round { Round { puzzle } }

pub fn Round.is_open(self) -> Bool { @report is none }

pub fn Round.apply(edit self, change: Edit) {
  // Nobody can touch up a sketch after seeing the answer.
  claim if not old @is_open() { identical(self, old self) }

  // Until then, a stroke goes on the board just as it was drawn.
  claim identical(@puzzle, old @puzzle) and @is_open() == old @is_open()
  claim if @is_open() and change is :add(stroke) { @sketch == old @sketch + [stroke] }
  claim if @is_open() and change is :clear { @sketch.is_empty() }

  if not @is_open() { return }
  match change {
    :add(stroke) => @history.change(edit @sketch, it => it.push(stroke))
    :clear => @history.change(edit @sketch, it => it.clear())
    :undo => @history.undo(edit @sketch)
    :redo => @history.redo(edit @sketch)
  }
}

pub fn Round.hand_in(edit self) {
  claim identical(@sketch, old @sketch) and identical(@puzzle, old @puzzle)
  claim if not @sketch.is_empty() { not @is_open() }

  if not @sketch.is_empty() { @report = report_on(@sketch, @puzzle) }
}
