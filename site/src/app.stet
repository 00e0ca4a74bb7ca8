// Where the Dot Goes: sketch the path of a dot on a rolling wheel, and then watch the real one.
import ./state/game
import ./views/board { Board }

view Page() {
  <div class="app dark">
    <header class="masthead">
      <h1>
        <img src="/icon.svg" alt=""/>
        "Where the Dot Goes"
      </h1>
    </header>
    <main>
      <Board/>
      <aside class="panel"><button on.click={game.nudge(0s)}>"Nudge"</button></aside>
    </main>
  </div>
}
