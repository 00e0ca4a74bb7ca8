// The round that's being played, and the rolling of its wheel.
import math { pi }
import ../rules/arrangement { Arrangement }
import ../rules/features { features_of }
import ../rules/marks { lines_of }
import ../rules/puzzle { Puzzle }
import ../rules/round { Edit, Round }
import ./pen

pub var round =
  Round(Puzzle(Arrangement { track: :road(2), reach: 4 }) catch _ { panic("it's fair") })

// Where the wheel is, and how much of the true curve shows.
pub var step = 0
pub var traced_step = 0

live track = @round.puzzle.arrangement().track

// What the game sees in the sketch, which the player is shown before handing it in.
pub live drawn_features = features_of(lines_of(@round.sketch))

pub fn change_sketch(change: Edit) {
  pen.lift()
  @round.apply(change)
}

task first_nudge { nudge(500ms) }

// Rolls a little way and back again, which leaves the very beginning of the curve.
pub action nudge(delay: Duration) {
  restart if running

  await sleep(delay)
  await roll_to(@track.nudge_step(), 700ms)
  await roll_to(0, 700ms)
}

fn show_step(shown: Int) {
  @step = shown
  @traced_step = max(@traced_step, shown)
}

fn roll_to(goal: Int, time: Duration) {
  start = @step
  var progress = 0.0
  var last_frame = await Window.next_frame()
  while progress < 1.0 {
    now = await Window.next_frame()

    // A hidden tab gets no frames, so a long gap counts as a short one.
    progress = min(progress + min(now - last_frame, 250.0) / F64(time.ms()), 1.0)
    last_frame = now
    eased = (1.0 - (pi * progress).cos()) / 2.0
    show_step(start + (F64(goal - start) * eased).round().to_int_clamped())
  }
}
