// The links to a puzzle and to a challenge. A short code such as "ring-5-2-4" names an arrangement,
// and a challenge's link has a list of those, and perhaps a list of marks.
import ./arrangement { Arrangement, CircleSize, HillCount, Ratio, Reach, Turns }
import ./challenges { Challenge }
import ./closeness { Percent }
import ./design { Design, Kind }
import ./lineup { Lineup }
import ./marks { Marks }
import ./scorecard { Scorecard }

pub fn code_for(arrangement: Arrangement) -> Text {
  track = match arrangement.track {
    :road(turns) => "road-{turns}"
    :hills(turns, count) => "hills-{turns}-{count}"
    :ring(ratio) => "ring-{ratio.track}-{ratio.wheel}"
    :wheel(ratio) => "wheel-{ratio.track}-{ratio.wheel}"
    :peg(ratio) => "peg-{ratio.track}-{ratio.wheel}"
  }

  "{track}-{arrangement.reach}"
}

pub fn read_code(code: Str) -> Arrangement? {
  (name, rest) = code.cut('-')
  kind = try Kind.from_name(name)
  var numbers = List<Int>()
  for part in (try rest).split('-') { numbers.push(try part.to_int()) }
  reach = try Reach.of(try numbers.pop())
  design = match numbers {
    [turns] if kind == :road => Design { kind, reach, turns: try Turns.of(turns) }
    [turns, hills] if kind == :hills => Design {
      kind,
      reach,
      turns: try Turns.of(turns),
      hills: try HillCount.of(hills),
    }
    [track, wheel] if kind != :road => {
      ratio = Ratio { track: try CircleSize.of(track), wheel: try CircleSize.of(wheel) }
      Design { kind, reach, ratio }
    }
    else => return none
  }

  design.arrangement()
}

pub fn path_to_puzzle(arrangement: Arrangement) -> Text { "/?puzzle={code_for(arrangement)}" }

pub fn path_to_challenge(lineup: Lineup) -> Text { "/?challenge={codes_for(lineup)}" }

// A link to share has the player's own marks, once there are all five.
pub fn path_to_share(played: Challenge) -> Text {
  claim if played.goes.size < 5 { result == path_to_challenge(played.lineup) }

  path = path_to_challenge(played.lineup)
  if Scorecard.of(played.marks()) is some(mine) { "{path}&marks={pairs_for(mine)}" } else { path }
}

pub proof fn never_shares_a_friends_marks(played: Challenge) {
  claim path_to_share(played) == path_to_share(Challenge { ..played, friend: none })
}

pub fn codes_for(lineup: Lineup) -> Text { lineup.map(code_for).join(",") }

pub fn read_lineup(codes: Str) -> Lineup? {
  var arrangements = List<Arrangement>()
  for code in codes.split(',') { arrangements.push(try read_code(code)) }
  Lineup.of(arrangements)
}

pub fn pairs_for(scorecard: Scorecard) -> Text {
  scorecard.map(marks => "{marks.closeness}-{marks.shape}").join(",")
}

pub fn read_scorecard(pairs: Str) -> Scorecard? {
  var marks = List<Marks>()
  for pair in pairs.split(',') {
    (closeness, shape) = pair.cut('-')
    marks.push(Marks { closeness: try read_mark(closeness), shape: try read_mark(try shape) })
  }

  Scorecard.of(marks)
}

fn read_mark(digits: Str) -> Percent? { Percent.of(try digits.parse_digits(10)) }
