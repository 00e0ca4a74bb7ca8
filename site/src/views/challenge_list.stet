// A dialog that offers a new challenge, and lists the kept ones.
import widgets/dialog
import ../rules/challenges { Challenge }
import ../rules/lineup { lineup_size }
import ../rules/link
import ../rules/marks { most_stars }
import ../rules/scorecard { totals_of }
import ../state/challenge
import ../state/saved

pub view ChallengeList(on.close) {
  <dialog.Dialog class="challenges" aria-label="Challenges" on.close={on.close()}>
    <h2>"Challenges"</h2>
    <p>"Five puzzles, with one go at each. Then Copy link gives a friend your marks to beat."</p>
    <div class="actions">
      <button
        class="primary"
        on.click={
          challenge.start_new()
          on.close()
        }
      >
        "New challenge"
      </button>
    </div>
    if saved.challenges.kept.is_empty() {
      <p>"The last ten that you start will be kept here."</p>
    } else {
      <ol aria-label="Kept challenges, newest first">
        for kept in saved.challenges.kept key link.codes_for(kept.lineup) {
          <li>
            <Entry
              kept={kept}
              on.choose={
                challenge.come_back(kept.lineup)
                on.close()
              }
            />
          </li>
        }
      </ol>
    }
    <footer><button on.click={on.close()}>"Close"</button></footer>
  </dialog.Dialog>
}

view Entry(kept: Challenge, on.choose) {
  live stars = totals_of(challenge.shown_marks(kept)).stars

  <button
    class="plain entry"
    aria-current={if challenge.turn?.lineup == kept.lineup { "true" }}
    on.click={on.choose()}
  >
    <strong>"{kept.goes.size} of {lineup_size} handed in "</strong>
    <span>"{@stars} of {most_stars * lineup_size} stars "</span>
    <small>{kept.lineup.map(link.code_for).join(", ")}</small>
  </button>
}
