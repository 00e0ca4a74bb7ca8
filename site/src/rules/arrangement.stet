// An arrangement is a track, a wheel and a dot. It's all whole numbers, so what follows from it
// here is exact.
//
// Think of the wheel and the track as gears, with teeth too fine to see. A journey is a number of
// steps, and each step brings the next tooth of the wheel onto the next tooth of the track.

// A circle of size 1 has this many teeth, and one of size 3 has three times as many.
const teeth_per_size = 720

pub const largest_size = 8
pub const rim = 4
pub const longest_reach = 8

pub type CircleSize = Int where 1 <= it <= largest_size
pub type Turns = Int where 2 <= it <= 4
pub type HillCount = Int where 1 <= it <= 3

// How far the dot is from the hub, in quarters of the wheel's radius.
pub type Reach = Int where 0 <= it <= longest_reach

// The sizes of a round track and of its wheel.
pub data Ratio { track: CircleSize, wheel: CircleSize }

pub type Track =
  | road(turns: Turns)
  | hills(turns: Turns, count: HillCount)
  | ring(Ratio)   // The wheel rolls inside it.
  | wheel(Ratio)  // The wheel rolls around this other wheel.
  | peg(Ratio)    // The wheel is a hoop, which swings around it.

pub data Arrangement { track: Track, reach: Reach } where track.has_room()

// The two teeth that are touching, each counted from the one that touched at the start.
pub data Mesh { track_tooth: Int, wheel_tooth: Int }

// How many times the wheel goes around the track before both are as they began.
pub fn Ratio.laps(self) -> CircleSize {
  claim result * @track % @wheel == 0
  claim every fewer in 1..result { fewer * @track % @wheel != 0 }

  for laps in 1..@wheel {
    if laps * @track % @wheel == 0 { return laps }
  }

  @wheel
}

pub fn Track.has_room(self) -> Bool {
  match self {
    :ring(ratio) => ratio.wheel < ratio.track
    :peg(ratio) => ratio.wheel > ratio.track
    else => true
  }
}

// Only a closed track has a ratio.
pub fn Track.ratio(self) -> Ratio? {
  match self {
    :road(_) | :hills(_, _) => none
    :ring(ratio) | :wheel(ratio) | :peg(ratio) => ratio
  }
}

pub fn Track.is_closed(self) -> Bool { @ratio() is not none }

pub fn teeth(size: CircleSize) -> Int { size * teeth_per_size }

pub fn Track.wheel_teeth(self) -> Int { teeth(@ratio()?.wheel else 1) }

pub fn Track.last_step(self) -> Int {
  claim result >= teeth_per_size

  // A closed journey is as many laps as the question says, which is the fewest that will do.
  claim if @ratio() is some(ratio) { result == ratio.laps() * teeth(ratio.track) }

  match self {
    :road(turns) | :hills(turns, _) => turns * teeth(1)
    :ring(ratio) | :wheel(ratio) | :peg(ratio) => ratio.laps() * teeth(ratio.track)
  }
}

// The nudge shows which way things move, and too little to give the answer away.
pub fn Track.nudge_step(self) -> Int {
  claim result > 0
  claim result * 12 <= @wheel_teeth() and result * 24 <= @last_step()

  min(@wheel_teeth() / 12, @last_step() / 24)
}

pub fn Track.mesh_at(self, step: Int) -> Mesh {
  track_tooth = if @ratio() is some(ratio) { step % teeth(ratio.track) } else { step }
  Mesh { track_tooth, wheel_tooth: step % @wheel_teeth() }
}

// How many times the dot swings in toward the track.
pub fn Track.dips(self) -> Int { @last_step() / @wheel_teeth() }

// A dot on the rim stops dead each time that it touches the track. No other dot ever stops.
pub fn Arrangement.sharp_point_count(self) -> Int {
  if @reach == rim { @track.dips() } else { 0 }
}

// A dot usually loops if it's beyond the rim. With a hoop, or a wheel that's over half as wide as
// its ring, it's the other way about. At exactly half, every path is an ellipse.
pub fn Arrangement.loop_count(self) -> Int {
  is_inside = 0 < @reach < rim
  has_loops = match @track {
    :ring(ratio) if 2 * ratio.wheel == ratio.track => false
    :ring(ratio) if 2 * ratio.wheel > ratio.track => is_inside
    :peg(_) => is_inside
    else => @reach > rim
  }

  if has_loops { @track.dips() } else { 0 }
}

// Only the ratio of the sizes matters, so 4 to 2 is the same puzzle as 2 to 1.
pub fn Arrangement.is_like(self, other: Arrangement) -> Bool {
  @reach == other.reach and match (@track, other.track) {
    (:ring(a), :ring(b)) | (:wheel(a), :wheel(b)) | (:peg(a), :peg(b)) =>
      a.track * b.wheel == a.wheel * b.track
    else => @track == other.track
  }
}

// Whether the dot only slides to and fro along one straight line.
pub fn Arrangement.is_shuttle(self) -> Bool {
  @track is :ring(ratio) and 2 * ratio.wheel == ratio.track and @reach == rim
}
