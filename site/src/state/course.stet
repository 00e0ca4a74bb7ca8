// Which puzzle is being played, and which comes next.
import ../rules/design { deal }
import ../rules/puzzle { Puzzle }
import ../rules/round { Round }
import ../rules/tour { levels }
import ./address
import ./challenge
import ./game
import ./pen
import ./saved

pub live level_index = tour.index_of(game.round.puzzle.arrangement())
pub live level = @level_index.map(index => levels[index])

// After the last level come any that were skipped, and after those there's only free play.
pub live next_level: Int? = match @level_index {
  some(index) if index + 1 < levels.size => index + 1
  some(_) => saved.progress.first_unplayed()
  none => none
}

pub live is_tour_over = @level_index is not none and @next_level is none

pub fn opening_round() -> Round {
  resumed(address.linked_puzzle() else levels[saved.progress.first_unplayed() else 0].puzzle())
}

fn resumed(take puzzle: Puzzle) -> Round { Round(puzzle, saved.sketch_for(puzzle.arrangement())) }

// Starts a puzzle of the tour or of free play. A challenge's are started in challenge.stet.
pub fn start(take puzzle: Puzzle, is_blank: Bool = false) {
  pen.lift()
  challenge.leave()
  address.follow_puzzle(puzzle.arrangement())
  game.put_on_board(if is_blank { Round(puzzle, []) } else { resumed(puzzle) })
}

pub fn try_again() { start(game.round.puzzle, is_blank: true) }

pub fn play_level(index: Int) {
  // A stray click on the current level mustn't start its round over.
  if @level_index != index { start(levels[index].puzzle()) }
}

pub fn play_surprise() {
  avoided = saved.challenges.waiting() + [game.round.puzzle.arrangement()]
  start(deal(Random.below(Int.max_value()), avoided))
}

pub fn play_next() {
  if challenge.is_on {
    challenge.go_on()
  } else if @next_level is some(index) {
    play_level(index)
  } else {
    play_surprise()
  }
}
