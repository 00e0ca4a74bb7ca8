// The rolling of the wheel, which draws the true curve as it goes.
import math { pi }
import ./game

// The first nudge waits this long, so that the player has seen the wheel at rest.
const first_look = 500ms

// Where the wheel is, and how much of the true curve shows.
pub var step = 0
pub var traced_step = 0

live track = game.round.puzzle.arrangement().track
pub live has_traced_all = @traced_step >= @track.last_step()

// Until the sketch is handed in, no more of the answer shows than the nudge does.
tested claim if game.round.is_open() { @step <= @traced_step <= @track.nudge_step() }

task first_nudge {
  if game.round.is_open() { nudge(first_look) }
}

// Readies the wheel for another round. One that has been handed in is shown with its wheel stopped.
pub fn set_up() {
  roll_to_end.stop()
  nudge.stop()
  @step = 0
  @traced_step = 0
  if game.round.is_open() { nudge(first_look) } else { skip_to_end() }
}

// Rolls a little way and back again, which leaves the very beginning of the curve.
pub action nudge(delay: Duration) {
  restart if running

  await sleep(delay)
  await roll_to(@track.nudge_step(), 700ms)
  await roll_to(0, 700ms)
}

pub action roll_to_end() {
  restart if running

  nudge.stop()
  @step = 0
  await roll_to(@track.last_step(), 3s + 6ms * game.round.puzzle.line.beads.size)
}

// Stops the wheel at any step of the journey, but only once the sketch has been handed in.
pub fn wind_to(wanted: Int) {
  if game.round.is_open() { return }
  roll_to_end.stop()
  show_step(wanted)
}

pub fn skip_to_end() { wind_to(@track.last_step()) }

fn show_step(shown: Int) {
  @step = shown
  @traced_step = max(@traced_step, shown)
}

fn roll_to(goal: Int, time: Duration) {
  if Window.matches_media("(prefers-reduced-motion: reduce)") {
    show_step(goal)
    await sleep(700ms)
    return
  }

  from = @step
  var share_of_time = 0.0
  var last_frame = await Window.next_frame()
  while share_of_time < 1.0 {
    now = await Window.next_frame()

    // A hidden tab gets no frames, so a long gap counts as a short one.
    share_of_time = min(share_of_time + min(now - last_frame, 250.0) / F64(time.ms()), 1.0)
    last_frame = now
    share_of_way = (1.0 - (pi * share_of_time).cos()) / 2.0
    show_step(from + (F64(goal - from) * share_of_way).round().to_int_clamped())
  }
}
