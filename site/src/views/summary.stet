// What takes the board's place once a challenge is over: five pictures, and the totals.
import ../rules/challenges { Challenge, Go }
import ../rules/frame { Frame }
import ../rules/lineup { Lineup, lineup_size, puzzle_at }
import ../rules/marks { most_stars }
import ../rules/scorecard { totals_of }
import ../state/challenge
import ./machine_picture { TrackPicture }
import ./stars { Stars }
import ./svg_text { path_through }

pub view Summary(played: Challenge) {
  live mine = totals_of(played.marks())

  <section class="summary" aria-label="Summary">
    <hgroup tabindex="-1" autofocus>
      <p class="kicker">"Challenge"</p>
      <h2>"All five are handed in."</h2>
    </hgroup>
    <dl class="totals">
      <Total label="Closeness" mine={@mine.closeness} most={100 * lineup_size}/>
      <Total label="Loops and points" mine={@mine.shape} most={100 * lineup_size}/>
      <Total label="Stars" mine={@mine.stars} most={most_stars * lineup_size}/>
    </dl>
    <div class="gallery">
      for index, go in played.goes key index {
        <Picture lineup={played.lineup} index={index} go={go}/>
      }
    </div>
    <p class="muted">
      "Choose a picture to see its result again. Copy link gives a friend these marks to beat."
    </p>
  </section>
}

view Total(label: Str, mine: Int, most: Int) {
  <div>
    <dt>{label}</dt>
    <dd><b>{mine}</b>" of {most}"</dd>
  </div>
}

view Picture(lineup: Lineup, index: Int, go: Go) {
  live puzzle = puzzle_at(lineup, index)
  live track = lineup[index].track

  <button class="plain picture" on.click={challenge.reopen(index)}>
    <svg viewBox={Frame.around(@track).view_box()} aria-hidden="true">
      <TrackPicture machine={@puzzle.machine}/>
      for i, ink in go.sketch key i { <path class="ink" d={path_through(ink.stroke.places())}/> }
      <path class="truth" d={path_through(@puzzle.trail_to(@track.last_step()))}/>
    </svg>
    <span class="caption">
      <strong>"Puzzle {index + 1} "</strong><Stars count={go.marks.stars()}/>
    </span>
    <span class="caption">"Closeness " <b>{go.marks.closeness}</b></span>
    <span class="caption">"Loops and points " <b>{go.marks.shape}</b></span>
  </button>
}
