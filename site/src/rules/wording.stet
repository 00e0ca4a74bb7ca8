// Puts arrangements into words.
import ./arrangement { Reach, Track }
import ./features { Features }

pub fn journey(track: Track) -> Text {
  match track {
    :road(turns) => "The wheel turns {times(turns)} along a flat road."
    :hills(turns, count) => "The wheel turns {times(turns)} over {counted(count, "hill")}."
    :ring(ratio) => "A wheel of size {ratio.wheel} rolls {times(ratio.laps())} around the inside of a ring of size {ratio.track}."
    :wheel(ratio) => "A wheel of size {ratio.wheel} rolls {times(ratio.laps())} around a fixed wheel of size {ratio.track}."
    :peg(ratio) => "A hoop of size {ratio.wheel} swings {times(ratio.laps())} around a peg of size {ratio.track}."
  }
}

pub table dot_position(reach: Reach) -> Str {
  0    => "at the hub"
  1    => "a quarter of the way to the rim"
  2    => "halfway to the rim"
  3    => "three quarters of the way to the rim"
  4    => "on the rim"
  5    => "a quarter of a radius past the rim"
  6    => "half a radius past the rim"
  7    => "three quarters of a radius past the rim"
  else => "a whole radius past the rim"
}

pub fn feature_counts(features: Features) -> Text {
  "{counted(features.loops.size, "loop")} and {counted(features.sharp_points.size, "sharp point")}"
}

fn counted(count: Int, noun: Str) -> Text {
  if count == 0 { "no {noun}s" } else { count.with_noun(noun, "{noun}s") }
}

fn times(count: Int) -> Text {
  match count {
    1 => "once"
    2 => "twice"
    else => "{count} times"
  }
}
