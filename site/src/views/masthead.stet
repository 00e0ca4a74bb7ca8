// The page's title, and the ways to leave the tour.
import icons { Icon }
import ../state/address
import ../state/course
import ../state/game

pub view Masthead() {
  <header class="masthead">
    <h1><img src="/icon.svg" alt=""/>"Where the Dot Goes"</h1>
    <button class="ghost" on.click={course.play_surprise()}>
      <Icon name={icons.dices}/><span>"Surprise me"</span>
    </button>
    <button class="ghost" on.click={address.copy_link(game.round.puzzle.arrangement())}>
      <Icon name={icons.link}/><span>"Copy link"</span>
    </button>
  </header>
}
