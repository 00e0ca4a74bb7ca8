// Where the Dot Goes: sketch the path of a dot on a rolling wheel, and then watch the real one.
import widgets/toasts
import widgets/tooltips
import ./rules/lineup { lineup_size }
import ./rules/marks { most_stars }
import ./rules/scorecard { totals_of }
import ./rules/tour { levels }
import ./state/challenge
import ./state/commands
import ./state/course
import ./state/game
import ./state/keeping
import ./views/board { Board }
import ./views/masthead { Masthead }
import ./views/result_panel { ResultPanel }
import ./views/sketch_panel { SketchPanel }
import ./views/summary { Summary }
import ./views/tour_strip { TourStrip }

view Page() {
  <div class="app dark" on.keydown={commands.press(event)}>
    <Masthead/>
    <main>
      if challenge.is_at_summary and challenge.current is some(played) {
        <Summary played={played}/>
      } else {
        <Board/>
        <Panel/>
      }
    </main>
    <TourStrip/>
    <toasts.ToastList/>
    <tooltips.Tooltips/>
  </div>
}

view Panel() {
  <div class="panel" tabindex="-1">
    <hgroup>
      if challenge.is_on { <ChallengeTitle/> } else { <Title/> }
    </hgroup>
    if game.phase == :marked and game.round.report is some(report) {
      <ResultPanel report={report}/>
    } else {
      <SketchPanel/>
    }
  </div>
}

view Title() {
  <p class="kicker">
    <span>
      if course.level_index is some(index) {
        "Puzzle {index + 1} of {levels.size}"
      } else {
        "Free play"
      }
    </span>
    <span>"{keeping.shown_progress.stars()} of {most_stars * levels.size} stars"</span>
  </p>
  <h2>{course.level?.title else "Off the tour"}</h2>
}

view ChallengeTitle() {
  played = challenge.current else return
  index = challenge.turn?.index else return

  <p class="kicker">
    <span>"Puzzle {index + 1} of {lineup_size}"</span>
    <span>
      "{totals_of(challenge.shown_marks(played)).stars} of {most_stars * lineup_size} stars"
    </span>
  </p>
  <h2>"Challenge"</h2>
}
