// A lineup is the five puzzles of a challenge, in order. It's all that tells one challenge from
// another.
import random
import ./arrangement { Arrangement }
import ./design { Kind, random_puzzle }
import ./puzzle { Puzzle }
import ./tour

pub const lineup_size = 5

pub type Lineup = List<Arrangement> where it.size == lineup_size

// Whether a challenge may have these puzzles, whoever chose them.
pub fn is_fair(lineup: Lineup) -> Bool {
  claim result == every i in 0..5 {
    is_playable(lineup[i])
      and (every level in tour.levels { not lineup[i].is_like(level.arrangement) })
      and (every j in 0..i { not lineup[i].is_like(lineup[j]) })
  }

  for i, arrangement in lineup {
    if tour.has_one_like(arrangement) or lineup[..i].any(it => arrangement.is_like(it)) {
      return false
    }
  }

  lineup.all(is_playable)
}

fn is_playable(arrangement: Arrangement) -> Bool {
  _ = Puzzle(arrangement) catch _ { return false }
  true
}

pub fn puzzle_at(fair: Lineup, index: Int) -> Puzzle {
  Puzzle(fair[index]) catch _ { panic("an unfair challenge was opened") }
}

// The lineups that are kept come newest first. Each kind of track has more puzzles than the newest
// can rule out, so the search ends.
pub fn deal_lineup(seed: Int, kept: [Lineup]) -> Lineup {
  claim result[0].track is :road(_) and result[1].track is :hills(_, _)
  claim result[2].track is :ring(_) and result[3].track is :wheel(_) and result[4].track is :peg(_)
  claim any dealt in result { dealt.loop_count() > 0 }
  claim any dealt in result { dealt.sharp_point_count() > 0 }
  claim any dealt in result { dealt.loop_count() == 0 and dealt.sharp_point_count() == 0 }
  claim every dealt in result { dealt.reach != 0 }
  claim if kept.first() is some(newest) {
    every dealt in result {
      every other in newest { not dealt.is_like(other) }
    }
  }

  // It really is a new challenge, and its link will open.
  claim not kept.has(result)
  claim if is_fair(result) returns is_accepted { is_accepted }

  var rng = random.new(seed)
  avoided: List<Arrangement> = kept.first() else []
  loop {
    var dealt = List<Arrangement>()
    for kind in Kind.all {
      dealt.push(random_puzzle(edit rng, [kind], avoided).arrangement())
    }

    if is_varied(dealt) and not kept.has(dealt) { return dealt }
  }
}

fn is_varied(dealt: [Arrangement]) -> Bool {
  dealt.any(it => it.loop_count() > 0)
    and dealt.any(it => it.sharp_point_count() > 0)
    and dealt.any(it => it.loop_count() + it.sharp_point_count() == 0)
}
