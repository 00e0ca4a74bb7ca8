// The page's title, and the buttons that aren't about one round.
import icons { Icon }
import ../state/address
import ../state/challenge
import ../state/course
import ../state/game
import ./challenge_list { ChallengeList }
import ./help { Help }
import ./workshop { Workshop }

fn copy_link() {
  if challenge.current is some(played) {
    address.copy_challenge_link(played)
  } else {
    address.copy_puzzle_link(game.round.puzzle.arrangement())
  }
}

pub view Masthead() {
  var is_choosing_challenge = false
  var is_building = false
  var is_reading_help = false

  <header class="masthead">
    <h1><img src="/icon.svg" alt=""/>"Where the Dot Goes"</h1>
    <button class="ghost" on.click={@is_choosing_challenge = true}>
      <Icon name={icons.trophy}/><span>"Challenge"</span>
    </button>
    <button class="ghost" on.click={course.play_surprise()}>
      <Icon name={icons.dices}/><span>"Surprise me"</span>
    </button>
    <button class="ghost" on.click={@is_building = true}>
      <Icon name={icons.wrench}/><span>"Build your own"</span>
    </button>
    <button class="ghost" on.click={copy_link()}>
      <Icon name={icons.link}/><span>"Copy link"</span>
    </button>
    <button class="ghost" on.click={@is_reading_help = true}>
      <Icon name={icons.info}/><span>"Help"</span>
    </button>
  </header>
  if @is_choosing_challenge { <ChallengeList on.close={@is_choosing_challenge = false}/> }
  if @is_reading_help { <Help on.close={@is_reading_help = false}/> }
  if @is_building { <Workshop on.close={@is_building = false}/> }
}
