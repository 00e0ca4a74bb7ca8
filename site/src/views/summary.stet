// What takes the board's place once a challenge is over: five pictures, and the totals.
import ../rules/challenges { Challenge, Go }
import ../rules/frame { Frame }
import ../rules/lineup { Lineup, lineup_size, puzzle_at }
import ../rules/marks { Marks, most_stars }
import ../rules/scorecard { Totals, totals_of, winner_of }
import ../state/challenge
import ./machine_picture { TrackPicture }
import ./stars { Stars }
import ./svg_text { path_through }

fn outcome(mine: Totals, theirs: Totals) -> Text {
  match winner_of(mine, theirs) {
    :me => "You win, by {margin(mine, theirs)}."
    :friend => "Your friend wins, by {margin(theirs, mine)}."
    :neither => "It's a draw, at {stars_in(mine)} and {mine.both_marks()} in all."
  }
}

fn margin(winner: Totals, loser: Totals) -> Text {
  if winner.stars > loser.stars { return "{stars_in(winner)} to {loser.stars}" }
  "{winner.both_marks()} to {loser.both_marks()} in all, with {stars_in(winner)} each"
}

fn stars_in(totals: Totals) -> Text { totals.stars.with_noun("star", "stars") }

pub view Summary(played: Challenge) {
  live mine = totals_of(played.marks())
  live theirs = played.friend.map(pairs => totals_of(pairs))

  <section class="summary" aria-label="Summary">
    <hgroup tabindex="-1" autofocus>
      <p class="kicker">"Challenge"</p>
      <h2>{@theirs.map(theirs => outcome(@mine, theirs)) else "All five are handed in."}</h2>
    </hgroup>
    <dl class="totals">
      <Total
        label="Closeness"
        mine={@mine.closeness}
        theirs={@theirs?.closeness}
        most={100 * lineup_size}
      />
      <Total
        label="Loops and points"
        mine={@mine.shape}
        theirs={@theirs?.shape}
        most={100 * lineup_size}
      />
      <Total
        label="Stars"
        mine={@mine.stars}
        theirs={@theirs?.stars}
        most={most_stars * lineup_size}
      />
    </dl>
    <div class="gallery">
      for index, go in played.goes key index {
        <Picture
          lineup={played.lineup}
          index={index}
          go={go}
          friends={played.friend.map(pairs => pairs[index])}
        />
      }
    </div>
    <p class="muted">
      "Choose a picture to see its result again. Copy link gives a friend these marks to beat."
    </p>
  </section>
}

view Total(label: Str, mine: Int, theirs: Int?, most: Int) {
  <div>
    <dt>{label}</dt>
    <dd><b>{mine}</b>" of {most}"</dd>
    if theirs is some(total) { <dd class="friend">"Friend {total}"</dd> }
  </div>
}

view Picture(lineup: Lineup, index: Int, go: Go, friends: Marks?) {
  live puzzle = puzzle_at(lineup, index)
  live track = lineup[index].track

  <button class="plain picture" on.click={challenge.reopen(index)}>
    <svg viewBox={Frame.around(@track).view_box()} aria-hidden="true">
      <TrackPicture machine={@puzzle.machine}/>
      for i, ink in go.sketch key i { <path class="ink" d={path_through(ink.stroke.places())}/> }
      <path class="truth" d={path_through(@puzzle.trail_to(@track.last_step()))}/>
    </svg>
    <span class="caption">
      <strong>"Puzzle {index + 1} "</strong><Stars count={go.marks.stars()}/>
    </span>
    <span class="caption">"Closeness " <b>{go.marks.closeness}</b></span>
    <span class="caption">"Loops and points " <b>{go.marks.shape}</b></span>
    if friends is some(theirs) {
      <span class="caption friend">
        "Friend " <span>"{theirs.closeness} and {theirs.shape}"</span>
      </span>
    }
  </button>
}
