// One go at one puzzle: the player sketches, and then hands the sketch in.
import extra/undo
import ./marks { Report, report_on }
import ./pace { Ink }
import ./puzzle { Puzzle }
import ./stroke { Stroke }

pub type Edit = add(Ink) | clear | undo | redo

pub type Round {
  pub readonly puzzle: Puzzle,
  pub readonly sketch: List<Ink> = [],
  pub readonly history: undo.History<List<Ink>> = undo.History<List<Ink>>.new(max_steps: 100),
  pub readonly report: Report? = none,
}
  // The marks are always those of the sketch that's on the board, however quick it was.
  claim if @report is some(report) { identical(report, report_on(strokes_of(@sketch), @puzzle)) }

pub fn strokes_of(sketch: [Ink]) -> List<Stroke> { sketch.map(ink => ink.stroke) }

pub fn Round.new(take puzzle: Puzzle) -> Round { Round { puzzle } }

pub fn Round.is_open(self) -> Bool { @report is none }

pub fn Round.apply(edit self, change: Edit) {
  // Nobody can touch up a sketch after seeing the answer.
  claim if not old @is_open() { identical(self, old self) }

  // Until then, a stroke goes on the board just as it was drawn.
  claim identical(@puzzle, old @puzzle) and @is_open() == old @is_open()
  claim if @is_open() and change is :add(ink) { @sketch == old @sketch + [ink] }
  claim if @is_open() and change is :clear { @sketch.is_empty() }

  if not @is_open() { return }
  match change {
    :add(ink) => @history.change(edit @sketch, it => it.push(ink))
    :clear => @history.change(edit @sketch, it => it.clear())
    :undo => @history.undo(edit @sketch)
    :redo => @history.redo(edit @sketch)
  }
}

pub fn Round.hand_in(edit self) {
  claim identical(@sketch, old @sketch) and identical(@puzzle, old @puzzle)
  claim if not @sketch.is_empty() { not @is_open() }

  if not @sketch.is_empty() { @report = report_on(strokes_of(@sketch), @puzzle) }
}
