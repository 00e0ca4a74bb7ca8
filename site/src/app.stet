// Where the Dot Goes: sketch the path of a dot on a rolling wheel, and then watch the real one.
import ./state/game
import ./views/board { Board }
import ./views/result_panel { ResultPanel }
import ./views/sketch_panel { SketchPanel }

view Page() {
  <div class="app dark">
    <header class="masthead">
      <h1>
        <img src="/icon.svg" alt=""/>
        "Where the Dot Goes"
      </h1>
    </header>
    <main>
      <Board/>
      <aside class="panel">
        if game.phase == :marked and game.round.report is some(report) {
          <ResultPanel report={report}/>
        } else {
          <SketchPanel/>
        }
      </aside>
    </main>
  </div>
}
