// The tour's levels, in a row. Each one that has been played shows its curve and its stars.
import ../rules/arrangement { Arrangement }
import ../rules/machine { Machine }
import ../rules/tour { Chapter, Level, levels }
import ../state/course
import ../state/keeping
import ./stars { Stars }
import ./svg_text { path_through }

pub view TourStrip() {
  <nav class="tour" aria-label="The tour">
    for chapter in Chapter.all {
      <section style.flex-grow={levels.count(level => level.chapter() == chapter)}>
        <h2>{chapter.title}</h2>
        <div>
          for index, level in levels key index {
            if level.chapter() == chapter { <Tile index={index} level={level}/> }
          }
        </div>
      </section>
    }
  </nav>
}

view Tile(index: Int, level: Level) {
  live best = keeping.shown_progress.best.get(level.title)
  live earned = @best.map(marks => ", {marks.stars().with_noun("star", "stars")}") else ""

  <button
    class="plain tile"
    aria-label="{index + 1}. {level.title}{@earned}"
    aria-current={if course.level_index == index { "step" }}
    data-tip={level.title}
    on.click={course.play_level(index)}
  >
    if @best is some(marks) {
      <Thumbnail arrangement={level.arrangement}/>
      <Stars count={marks.stars()}/>
    } else {
      {index + 1}
    }
  </button>
}

view Thumbnail(arrangement: Arrangement) {
  live machine = Machine(arrangement)
  live last_step = arrangement.track.last_step()
  live curve = List.filled_by(121, i => @machine.pose_at(@last_step * i / 120).dot)

  <svg viewBox="-420 -330 840 660" aria-hidden="true"><path d={path_through(@curve)}/></svg>
}
