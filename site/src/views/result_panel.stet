// What's beside the board once the wheel has rolled: the two marks, and how they came about.
import icons { Icon }
import ../rules/marks { Marks, Report }
import ../rules/wording
import ../state/challenge
import ../state/course
import ../state/game
import ../state/wheel
import ./stars { Stars }

fn comment_on(marks: Marks) -> Str {
  match marks.stars() {
    3 => "You saw it coming."
    2 => "Very nearly."
    1 => "Partly there."
    else => "Surprised?"
  }
}

pub view ResultPanel(report: Report) {
  live marks = report.marks()

  <section class="result" tabindex="-1" autofocus aria-label="Your marks">
    if challenge.was_late {
      <p class="warning" role="alert">
        <Icon name={icons.triangle_alert}/>
        "This puzzle was already handed in, in another tab. Here's the go that counts."
      </p>
    }
    <p class="headline"><Stars count={@marks.stars()}/>{comment_on(@marks)}</p>
    <Mark label="Closeness" mark={@marks.closeness} friends={challenge.friends_marks?.closeness}>
      <li>"Covering the curve: {report.closeness.coverage}%"</li>
      <li>"Keeping to it: {report.closeness.accuracy}%"</li>
    </Mark>
    <Mark label="Loops and points" mark={@marks.shape} friends={challenge.friends_marks?.shape}>
      if report.has_enough_ink {
        <li>"Loops: {wording.verdict_counts(report.loops)}"</li>
        <li>"Sharp points: {wording.verdict_counts(report.sharp_points)}"</li>
      } else {
        <li>"There was too little ink to judge."</li>
      }
    </Mark>
    <p class="lesson">
      <strong>"It's {wording.curve_name(game.round.puzzle.arrangement())}."</strong>
      if course.level is some(level) { " {level.lesson}" }
    </p>
    if course.is_tour_over {
      <p class="farewell">
        "That was the whole tour. From here on, the wheels are dealt at random."
      </p>
    }
  </section>
  <Replay/>
  <div class="actions">
    if not challenge.is_on { <button on.click={course.try_again()}>"Try again"</button> }
    <button class="primary" on.click={course.play_next()}>
      if challenge.is_over { "Summary" } else { "Next" }
      <Icon name={icons.arrow_right}/>
    </button>
  </div>
}

view Mark(label: Str, mark: Int, friends: Int?, children: view()) {
  <div class="mark">
    <h3>
      "{label} " <b>{mark}</b>
      if friends is some(theirs) { <span class="friend">" Friend {theirs}"</span> }
    </h3>
    <div class="bar"><div style.width="{mark}%"></div></div>
    <ul>children()</ul>
  </div>
}

view Replay() {
  <div class="replay">
    <button class="ghost" on.click={wheel.roll_to_end()}>
      <Icon name={icons.rotate_cw}/>"Replay"
    </button>
    <input
      type="range"
      aria-label="Wind the wheel"
      min="0"
      max={game.round.puzzle.arrangement().track.last_step()}
      value={wheel.step}
      on.input={wheel.wind_to(value)}
    />
  </div>
}
