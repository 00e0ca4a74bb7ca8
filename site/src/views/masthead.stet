// The page's title, and the ways to leave the tour.
import icons { Icon }
import ../state/address
import ../state/course
import ../state/game
import ./workshop { Workshop }

pub view Masthead() {
  var is_building = false

  <header class="masthead">
    <h1><img src="/icon.svg" alt=""/>"Where the Dot Goes"</h1>
    <button class="ghost" on.click={course.play_surprise()}>
      <Icon name={icons.dices}/><span>"Surprise me"</span>
    </button>
    <button class="ghost" on.click={@is_building = true}>
      <Icon name={icons.wrench}/><span>"Build your own"</span>
    </button>
    <button class="ghost" on.click={address.copy_link(game.round.puzzle.arrangement())}>
      <Icon name={icons.link}/><span>"Copy link"</span>
    </button>
  </header>
  if @is_building { <Workshop on.close={@is_building = false}/> }
}
