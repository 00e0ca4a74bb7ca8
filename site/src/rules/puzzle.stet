// A puzzle is an arrangement that's fair to ask about. The game only plays puzzles, and this is the
// only file that can make one.
import ./arrangement { Arrangement }
import ./features { Features, features_of, tightest_turn }
import ./line { Line, beads_along }
import ./machine { Machine }
import ./vector { Vector }

// A loop has to be this wide for a hand to draw it. A road is 800 long.
const narrowest_loop = 30.0

// A curve that turns more than this many degrees close up could be taken for a sharp point.
const tightest_bend = 36.0

// Nobody wants to sketch more than about six times the length of a road.
const most_beads = 1150

// Why an arrangement was discarded.
pub type Flaw = small_loops | tight_bends | tangled | too_long

pub type Puzzle {
  pub readonly machine: Machine,
  pub readonly path: List<Vector>,
  pub readonly line: Line,
  pub readonly features: Features,
}
  // Every loop that the ratio calls for was found, so none has slipped by through being tiny.
  claim @features.loops.size == @machine.arrangement.loop_count()
  claim every found in @features.loops { found.width >= 30.0 }
  claim @features.sharp_points.size == @machine.arrangement.sharp_point_count()
  claim @path.size == @machine.arrangement.track.last_step() + 1

  // The curve that's shown is the dot's own path, and it's the one that a sketch is marked against.
  claim identical(@path, @machine.path())
  claim identical(@line.beads, beads_along(@path))
  claim @line.is_closed == @machine.arrangement.track.is_closed()
  claim identical(@features, features_of([@line]))

pub fn Puzzle.new(arrangement: Arrangement) -> Puzzle fails Flaw {
  claim if succeeds { result.machine.arrangement == arrangement }

  machine = Machine(arrangement)
  path = machine.path()
  line = Line { beads: beads_along(path), is_closed: arrangement.track.is_closed() }
  features = features_of([line])
  if flaw_in(arrangement, line, features) is some(flaw) { fail flaw }
  Puzzle { machine, path, line, features }
}

pub fn Puzzle.arrangement(self) -> Arrangement { @machine.arrangement }

// Compares what can be seen in the true curve with what its arrangement says is there.
fn flaw_in(arrangement: Arrangement, line: Line, seen: Features) -> Flaw? {
  (loop_count, sharp_count) = (arrangement.loop_count(), arrangement.sharp_point_count())
  if line.beads.size > most_beads { return :too_long }

  // A hub goes around the same circle on every lap. Drawn by hand, that would be full of loops.
  laps = arrangement.track.ratio()?.laps() else 1
  if arrangement.reach == 0 and laps > 1 { return :tangled }

  // The very smallest loops look like sharp points.
  if loop_count > 0 and not seen.sharp_points.is_empty() { return :small_loops }
  if not seen.loops.all(found => found.width >= narrowest_loop) { return :small_loops }
  if sharp_count == 0 and tightest_turn(line, seen.loops) > tightest_bend { return :tight_bends }
  if seen.loops.size != loop_count or seen.sharp_points.size != sharp_count { return :tangled }

  // If the loops take up nearly all of the line, a small slip turns them into a knot.
  if 4 * seen.loops.sum(found => found.size) > 3 * line.beads.size { return :tangled }
  none
}

// The path up to a step, with as many of its places as it takes to look smooth.
pub fn Puzzle.trail_to(self, step: Int) -> List<Vector> {
  require 0 <= step < @path.size

  claim identical(result[0], @machine.pose_at(0).dot)
  claim identical(result[result.size - 1], @machine.pose_at(step).dot)

  // Its places are evenly spread along the path, and none is from later than the step.
  spec steps_apart = @path.size / 720
  claim (result.size - 2) * steps_apart < step <= (result.size - 1) * steps_apart
  claim every i in 0..result.size - 1 {
    identical(result[i], @machine.pose_at(i * steps_apart).dot)
  }

  stride = @path.size / 720
  List.filled_by(step.ceil_div(stride), i => @path[i * stride]) + [@path[step]]
}
