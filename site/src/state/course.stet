// Which puzzle is being played, and which comes next.
import ../rules/tour { levels }
import ./game

pub live level_index = tour.index_of(game.round.puzzle.arrangement())
pub live level = @level_index.map(index => levels[index])

pub fn play_level(index: Int) {
  // A stray click on the current level mustn't wipe the sketch.
  if @level_index != index { game.start(levels[index].puzzle()) }
}

pub fn play_next() { play_level(((@level_index else 0) + 1) % levels.size) }
