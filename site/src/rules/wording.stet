// Puts arrangements and their marks into words.
import ./arrangement { Arrangement, Ratio, Reach, Track, rim }
import ./features { Features }
import ./shape { Call, Verdict }

pub fn journey(track: Track) -> Text {
  match track {
    :road(turns) => "The wheel turns {times(turns)} along a flat road."
    :hills(turns, count) => "The wheel turns {times(turns)} over {counted(count, "hill")}."
    :ring(ratio) => "A wheel of size {ratio.wheel} rolls {times(ratio.laps())} around the inside of a ring of size {ratio.track}."
    :wheel(ratio) => "A wheel of size {ratio.wheel} rolls {times(ratio.laps())} around a fixed wheel of size {ratio.track}."
    :peg(ratio) => "A hoop of size {ratio.wheel} swings {times(ratio.laps())} around a peg of size {ratio.track}."
  }
}

pub table dot_position(reach: Reach) -> Str {
  0    => "at the hub"
  1    => "a quarter of the way to the rim"
  2    => "halfway to the rim"
  3    => "three quarters of the way to the rim"
  4    => "on the rim"
  5    => "a quarter of a radius past the rim"
  6    => "half a radius past the rim"
  7    => "three quarters of a radius past the rim"
  else => "a whole radius past the rim"
}

pub fn feature_counts(features: Features) -> Text {
  "{counted(features.loops.size, "loop")} and {counted(features.sharp_points.size, "sharp point")}"
}

// Sums up one kind of feature, as in "2 found, 1 missed".
pub fn verdict_counts(calls: [Call]) -> Text {
  if calls.is_empty() { return "none, and you drew none" }
  var parts = List<Text>()
  for verdict in Verdict.all {
    count = calls.count(call => call.verdict == verdict)
    if count > 0 { parts.push("{count} {verdict.name}") }
  }

  parts.join(", ")
}

pub fn curve_name(arrangement: Arrangement) -> Str {
  reach = arrangement.reach
  match arrangement.track {
    :road(_) => name_on_road(reach)
    :hills(_, _) => if reach == 0 { "a parallel curve" } else { "a roulette" }
    :ring(_) => name_inside(arrangement.track.dips(), reach)
    :wheel(ratio) => name_outside(ratio.track, ratio.wheel, reach)

    // A hoop draws the same curves as a wheel that's as large as the room left inside it.
    :peg(ratio) => name_outside(ratio.track, ratio.wheel - ratio.track, reach)
  }
}

table name_on_road(reach: Reach) -> Str {
  0     => "a straight line"
  1..=3 => "a curtate cycloid"
  4     => "a cycloid"
  else  => "a prolate cycloid"
}

table name_inside(dips: Int, reach: Reach) -> Str {
  _ | 0 => "a circle"
  2 | 4 => "a straight line"
  2 | _ => "an ellipse"
  3 | 4 => "a deltoid"
  4 | 4 => "an astroid"
  _ | 4 => "a hypocycloid"
  _ | _ => "a hypotrochoid"
}

fn name_outside(fixed: Int, rolling: Int, reach: Reach) -> Str {
  if reach == 0 { return "a circle" }
  if fixed == rolling {
    return if reach == rim { "a cardioid" } else { "a limaçon" }
  }

  if reach != rim { return "an epitrochoid" }
  if fixed == 2 * rolling { "a nephroid" } else { "an epicycloid" }
}

fn counted(count: Int, noun: Str) -> Text {
  if count == 0 { "no {noun}s" } else { count.with_noun(noun, "{noun}s") }
}

fn times(count: Int) -> Text {
  match count {
    1 => "once"
    2 => "twice"
    else => "{count} times"
  }
}
