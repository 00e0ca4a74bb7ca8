// A machine is an arrangement that has been laid out on the board, so that it can be rolled.
import math { tau }
import ./arrangement { Arrangement, HillCount, Mesh, Ratio, Turns, rim, teeth }
import ./vector { Vector, clock_hand }

part proofs/slipping

// An open track's journey begins this far left of the middle, and ends this far right of it.
pub const half_journey = 400.0

// Everything on a closed track stays within this distance of the middle.
const room_radius = 295.0

// Hills are arcs of circles, which meet where the slope is this many radians.
const steepest_slope = 0.72
const steepest_sine = steepest_slope.sin()

pub type Machine {
  pub readonly arrangement: Arrangement,
  pub readonly wheel_radius: F64,
  pub readonly track_radius: F64 = 0.0,
}
  claim 10.0 <= @wheel_radius <= 300.0 and 0.0 <= @track_radius <= 2400.0

  // A round track's teeth are as long as the wheel's, apart from rounding.
  claim if @arrangement.track.ratio() is some(ratio) {
    (tau * @track_radius / F64(teeth(ratio.track)) - @tooth_length()).abs() <= 1e-12
  }

spec fn Machine.tooth_length(self) -> F64 {
  tau * @wheel_radius / F64(@arrangement.track.wheel_teeth())
}

// A place on the track, and how far the track has tilted clockwise there.
pub data Spot { place: Vector, tilt: F64 }

// Where everything is at one step. The spin is how far the wheel has turned clockwise.
pub data Pose { contact: Vector, hub: Vector, spin: F64, dot: Vector }

pub fn Machine.new(arrangement: Arrangement) -> Machine {
  claim result.arrangement == arrangement

  // This is how far the rim or the dot gets from the hub, in radii of the wheel.
  sweep = F64(max(arrangement.reach, rim)) / F64(rim)
  match arrangement.track {
    :road(turns) => on_open_track(arrangement, 2.0 * half_journey, turns)
    :hills(turns, count) => on_open_track(arrangement, F64(count) * hill_length(count), turns)
    :ring(ratio) | :peg(ratio) =>
      on_closed_track(arrangement, ratio, (ratio.track - ratio.wheel).abs(), sweep)
    :wheel(ratio) => on_closed_track(arrangement, ratio, ratio.track + ratio.wheel, sweep)
  }
}

fn on_open_track(arrangement: Arrangement, length: F64, turns: Turns) -> Machine {
  proved require not arrangement.track.is_closed() and 800.0 <= length <= 900.0

  Machine { arrangement, wheel_radius: length / (tau * F64(turns)) }
}

fn on_closed_track(arrangement: Arrangement, ratio: Ratio, hub_orbit: Int, sweep: F64) -> Machine {
  proved require arrangement.track.ratio() == ratio
  proved require 1 <= hub_orbit <= ratio.track + ratio.wheel and 1.0 <= sweep <= 2.0

  scale = room_radius / (F64(hub_orbit) + sweep * F64(ratio.wheel))
  Machine {
    arrangement,
    wheel_radius: scale * F64(ratio.wheel),
    track_radius: scale * F64(ratio.track),
  }
}

fn hill_radius(count: HillCount) -> F64 { half_journey / (2.0 * F64(count) * steepest_sine) }

fn hill_length(count: HillCount) -> F64 { 4.0 * steepest_slope * hill_radius(count) }

// The journey begins at the bottom of a valley, and `distance` is measured along the ground.
fn spot_on_hills(count: HillCount, distance: F64) -> Spot {
  claim if 0.0 <= distance <= 8000.0 { result.tilt.abs() <= 1000.0 }

  radius = hill_radius(count)
  arc = (2.0 * distance / hill_length(count)).round()
  angle = distance / radius - 2.0 * steepest_slope * arc

  // The even arcs are valleys, and the odd ones are the same shape upside down.
  down = if arc.floor_mod(2.0) == 0.0 { 1.0 } else { -1.0 }
  x = radius * (2.0 * arc * steepest_sine + angle.sin()) - half_journey
  y = radius * down * (angle.cos() - steepest_slope.cos())
  Spot { place: Vector { x, y }, tilt: -down * angle }
}

// The ground of an open track, which goes on past both ends of the journey. It's lowered by the
// wheel's radius, so that the path is in the middle of the board.
pub fn Machine.ground_at(self, distance: F64) -> Spot {
  spot = match @arrangement.track {
    :hills(_, count) => spot_on_hills(count, distance)
    else => Spot { place: Vector { x: distance - half_journey }, tilt: 0.0 }
  }

  Spot { ..spot, place: spot.place + Vector { y: @wheel_radius } }
}

fn angle_of(tooth: Int, all_teeth: Int) -> F64 { tau * F64(tooth) / F64(all_teeth) }

fn Machine.spot_at(self, tooth: Int) -> Spot {
  track = @arrangement.track
  ratio = track.ratio() else return @ground_at(@wheel_radius * angle_of(tooth, track.wheel_teeth()))
  angle = angle_of(tooth, teeth(ratio.track))
  if track is :ring(_) {
    Spot { place: clock_hand(-angle) * -@track_radius, tilt: -angle }
  } else {
    Spot { place: clock_hand(angle) * @track_radius, tilt: angle }
  }
}

fn Machine.pose_for(self, mesh: Mesh) -> Pose {
  track = @arrangement.track
  spot = @spot_at(mesh.track_tooth)

  // A wheel stands on its track, but a hoop hangs from it.
  up = if track is :peg(_) { -1.0 } else { 1.0 }
  hub = spot.place + clock_hand(spot.tilt) * (up * @wheel_radius)
  spin = spot.tilt + up * angle_of(mesh.wheel_tooth, track.wheel_teeth())
  arm = up * @wheel_radius * F64(@arrangement.reach) / F64(rim)
  Pose { contact: spot.place, hub, spin, dot: hub + clock_hand(spin) * arm }
}

// The dot starts as far from the contact as it gets, so that the journey's ends never cut a loop
// or a sharp point in two.
pub fn Machine.pose_at(self, step: Int) -> Pose { @pose_for(@arrangement.track.mesh_at(step)) }

// The dot's place at every step, from the first to the last.
pub fn Machine.path(self) -> List<Vector> {
  claim result.size == @arrangement.track.last_step() + 1
  claim every step in 0..result.size { identical(result[step], @pose_at(step).dot) }

  List.filled_by(@arrangement.track.last_step() + 1, step => @pose_at(step).dot)
}

// On a closed track, the curve ends exactly where it began, with no rounding error at all.
pub proof fn returns_to_its_start(machine: Machine) {
  require machine.arrangement.track.is_closed()

  spec path = machine.path()
  claim identical(path[path.size - 1], path[0])
}

// Nothing slips: each step moves on by one tooth of the track, and by one tooth of the wheel.
// proofs/slipping.stet shows that the wheel is placed and turned by those teeth's true length.
pub proof fn never_skips_a_tooth(arrangement: Arrangement, step: Int) {
  spec track = arrangement.track

  require 0 <= step < track.last_step()

  spec now = track.mesh_at(step)
  spec next = track.mesh_at(step + 1)
  claim next.wheel_tooth == (now.wheel_tooth + 1) % track.wheel_teeth()
  claim match track.ratio() {
    some(ratio) => next.track_tooth == (now.track_tooth + 1) % teeth(ratio.track)
    none => next.track_tooth == now.track_tooth + 1
  }
}
