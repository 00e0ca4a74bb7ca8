// What's beside the board while the player sketches: the question, and the tools.
import icons { Icon }
import ../rules/wording
import ../state/challenge
import ../state/game
import ../state/wheel

pub view SketchPanel() {
  live arrangement = game.round.puzzle.arrangement()
  live is_blank = game.round.sketch.is_empty()

  <p class="question">
    "{wording.journey(@arrangement.track)} The dot is "
    <strong>{wording.dot_position(@arrangement.reach)}</strong>
    ". Where does it go?"
  </p>
  if challenge.is_on {
    <p class="one-go">"You get one go. There's no Try again once you roll the wheel."</p>
  }
  <div class="advice">
    if game.round.is_open() and game.round.sketch.any(ink => ink.is_too_quick) {
      <p class="warning" role="alert">
        <Icon name={icons.triangle_alert}/>
        "A dashed stroke was too quick to read well. It's worth drawing again more slowly."
      </p>
    }
    <ol class="how-to">
      <li>"Watch the nudge. The wheel never slips."</li>
      <li>"Sketch the dot's whole journey, with any loops and sharp points."</li>
      <li>"Roll the wheel. You get one mark for closeness, and one for loops and points."</li>
    </ol>
  </div>
  <p class="reading" role="status">
    if @is_blank {
      "Take your time, and as many strokes as you like."
    } else {
      "Your sketch has " <strong>{wording.feature_counts(game.drawn_features)}</strong> "."
    }
  </p>
  if game.phase == :rolling {
    <div class="actions">
      <button class="ghost" autofocus on.click={wheel.skip_to_end()}>"Skip to the end"</button>
    </div>
  } else {
    <Tools/>
  }
  <div class="actions">
    <button
      class="primary"
      disabled={@is_blank or game.phase == :rolling}
      on.click={game.hand_in()}
    >
      <Icon name={icons.play}/>"Roll the wheel"
    </button>
  </div>
}

view Tools() {
  <div class="actions tools">
    <button on.click={wheel.nudge(0s)}><Icon name={icons.hand}/>"Nudge"</button>
    <button disabled={not game.round.history.can_undo()} on.click={game.change_sketch(:undo)}>
      <Icon name={icons.undo_2}/>"Undo"
    </button>
    <button
      aria-pressed={game.round.is_erasing}
      disabled={game.round.sketch.is_empty()}
      on.click={game.toggle_eraser()}
    >
      <Icon name={icons.eraser}/>"Eraser"
    </button>
    <button disabled={game.round.sketch.is_empty()} on.click={game.change_sketch(:clear)}>
      <Icon name={icons.trash_2}/>"Clear"
    </button>
  </div>
}
