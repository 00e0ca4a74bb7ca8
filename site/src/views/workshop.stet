// A dialog in which to build a puzzle. It shows the machine, but never its curve.
import widgets/dialog
import ../rules/arrangement { Arrangement, largest_size, longest_reach }
import ../rules/design { Design, Kind }
import ../rules/frame { Frame }
import ../rules/machine { Machine }
import ../rules/puzzle { Flaw, Puzzle }
import ../rules/wording
import ../state/course
import ./machine_picture { Dot, TrackPicture, WheelPicture }

type Outcome = fair(Puzzle) | refused(reason: Text)

// This outlasts the dialog, so that one thing can be changed between rounds.
var draft = Design {}
live outcome = try_out(@draft)

fn try_out(wanted: Design) -> Outcome {
  arrangement = wanted.arrangement() else return :refused(misfit(wanted.kind))
  :fair(Puzzle(arrangement) catch flaw { return :refused(explain(flaw)) })
}

table misfit(kind: Kind) -> Str {
  :peg => "The hoop has to be larger than its peg."
  else => "The wheel has to be smaller than its ring."
}

table explain(flaw: Flaw) -> Str {
  :small_loops => "Its loops would be too small to draw. Try moving the dot."
  :tight_bends => "Its bends would be too hard to tell from sharp points. Try moving the dot."
  :tangled     => "Its path would run over itself too much to be marked fairly."
  :too_long    => "Its path would be too long to sketch. Try simpler sizes."
}

pub view Workshop(on.close) {
  fn play() {
    :fair(built) = @outcome else return
    course.start(built)
    on.close()
  }

  <dialog.Dialog class="workshop" aria-label="Build a puzzle" on.close={on.close()}>
    <h2>"Build a puzzle"</h2>
    <div class="bench">
      <div class="stage">
        if @draft.arrangement() is some(arrangement) { <Preview arrangement={arrangement}/> }
      </div>
      <form on.submit={play()}>
        <Choices/>
        <p class="outcome" class.refused={@outcome is :refused(_)} role="status">
          if @outcome is :refused(reason) { {reason} } else { "This one is ready to play." }
        </p>
        <div class="actions">
          <button type="button" on.click={on.close()}>"Cancel"</button>
          <button class="primary" disabled={@outcome is :refused(_)}>"Play it"</button>
        </div>
      </form>
    </div>
  </dialog.Dialog>
}

view Preview(arrangement: Arrangement) {
  live machine = Machine(arrangement)

  <svg
    viewBox={Frame.around(arrangement.track).view_box()}
    role="img"
    aria-label={wording.journey(arrangement.track)}
  >
    <TrackPicture machine={@machine}/>
    <WheelPicture machine={@machine} step={0}/>
    <Dot machine={@machine} step={0}/>
  </svg>
}

view Choices() {
  <div class="segmented" role="group" aria-label="Track">
    for kind in Kind.all {
      <button type="button" aria-pressed={@draft.kind == kind} on.click={@draft.kind = kind}>
        {kind.label}
      </button>
    }
  </div>
  if @draft.kind is :road | :hills {
    <Setting label="Turns" shown="{@draft.turns}">
      <input type="range" min="2" max="4" value={edit @draft.turns}/>
    </Setting>
  } else {
    <Setting label="Fixed size" shown="{@draft.ratio.track}">
      <input type="range" min="1" max={largest_size} value={edit @draft.ratio.track}/>
    </Setting>
    <Setting label="Rolling size" shown="{@draft.ratio.wheel}">
      <input type="range" min="1" max={largest_size} value={edit @draft.ratio.wheel}/>
    </Setting>
  }
  if @draft.kind == :hills {
    <Setting label="Number of hills" shown="{@draft.hills}">
      <input type="range" min="1" max="3" value={edit @draft.hills}/>
    </Setting>
  }
  <Setting label="Dot" shown={wording.dot_position(@draft.reach)}>
    <input type="range" min="0" max={longest_reach} value={edit @draft.reach}/>
  </Setting>
}

view Setting(label: Str, shown: Str, children: view()) {
  <div class="setting"><label>{label} children()</label><output>{shown}</output></div>
}
