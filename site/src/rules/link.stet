// The short code that names an arrangement in a link, such as "ring-5-2-4".
import ./arrangement { Arrangement, CircleSize, HillCount, Ratio, Reach, Turns }
import ./design { Design, Kind }

pub fn code_for(arrangement: Arrangement) -> Text {
  track = match arrangement.track {
    :road(turns) => "road-{turns}"
    :hills(turns, count) => "hills-{turns}-{count}"
    :ring(ratio) => "ring-{ratio.track}-{ratio.wheel}"
    :wheel(ratio) => "wheel-{ratio.track}-{ratio.wheel}"
    :peg(ratio) => "peg-{ratio.track}-{ratio.wheel}"
  }

  "{track}-{arrangement.reach}"
}

pub fn read_code(code: Str) -> Arrangement? {
  (name, rest) = code.cut('-')
  kind = try Kind.from_name(name)
  var numbers = List<Int>()
  for part in (try rest).split('-') { numbers.push(try part.to_int()) }
  reach = try Reach.of(try numbers.pop())
  design = match numbers {
    [turns] if kind == :road => Design { kind, reach, turns: try Turns.of(turns) }
    [turns, hills] if kind == :hills => Design {
      kind,
      reach,
      turns: try Turns.of(turns),
      hills: try HillCount.of(hills),
    }
    [track, wheel] if kind != :road => {
      ratio = Ratio { track: try CircleSize.of(track), wheel: try CircleSize.of(wheel) }
      Design { kind, reach, ratio }
    }
    else => return none
  }

  design.arrangement()
}
