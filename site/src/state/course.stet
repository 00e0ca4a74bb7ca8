// Which puzzle is being played, and which comes next.
import ../rules/design { deal }
import ../rules/tour { levels }
import ./challenge
import ./game
import ./saved

pub live level_index = tour.index_of(game.round.puzzle.arrangement())
pub live level = @level_index.map(index => levels[index])

// After the last level come any that were skipped, and after those there's only free play.
pub live next_level: Int? = match @level_index {
  some(index) if index + 1 < levels.size => index + 1
  some(_) => saved.progress.first_unplayed()
  none => none
}

pub live is_tour_over = @level_index is not none and @next_level is none

pub fn play_level(index: Int) {
  // A stray click on the current level mustn't start its round over.
  if @level_index != index { game.start(levels[index].puzzle()) }
}

pub fn play_surprise() {
  avoided = saved.challenges.waiting() + [game.round.puzzle.arrangement()]
  game.start(deal(Random.below(Int.max_value()), avoided))
}

pub fn play_next() {
  if challenge.is_on {
    challenge.go_on()
  } else if @next_level is some(index) {
    play_level(index)
  } else {
    play_surprise()
  }
}
