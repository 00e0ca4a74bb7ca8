// The challenges that are kept, and the one go that the player has had at each of their puzzles.
import json { Json }
import ./arrangement { Arrangement }
import ./ink { Ink }
import ./lineup { Lineup, lineup_size }
import ./marks { Marks }
import ./scorecard { Scorecard }

pub const most_kept = 10

pub data Go { sketch: List<Ink>, marks: Marks } where not sketch.is_empty()

// The puzzles are played in order, so the goes are those at the first few.
pub data Challenge { lineup: Lineup, goes: List<Go> = [], friend: Scorecard? = none }
  where goes.size <= lineup_size

// The first puzzle that isn't handed in.
pub fn Challenge.next_index(self) -> Int? {
  if @goes.size < lineup_size { @goes.size } else { none }
}

pub fn Challenge.marks(self) -> List<Marks> { @goes.map(go => go.marks) }

// The one that was started last comes first.
pub type Challenges { pub readonly kept: List<Challenge> = [] }
  claim @kept.size <= most_kept
  // allow(slow-guard): there are at most ten.
  claim every later in 0..@kept.size {
    every earlier in 0..later { @kept[earlier].lineup != @kept[later].lineup }
  }

  // While a challenge is kept, nothing can take back or change a go at it.
  claim every method { keeps_goes(old self, self) }

  // Nor can a friend's marks be lost, except to marks that aren't the player's own.
  claim every method { keeps_friends(old self, self) }

pub Challenges is Json

spec fn keeps_goes(before: Challenges, after: Challenges) -> Bool {
  every was in before.kept {
    every now in after.kept {
      if now.lineup == was.lineup {
        was.goes.size <= now.goes.size and now.goes[..was.goes.size] == was.goes
      }
    }
  }
}

spec fn keeps_friends(before: Challenges, after: Challenges) -> Bool {
  every was in before.kept {
    every now in after.kept {
      if now.lineup == was.lineup and was.friend is not none and now.friend != was.friend {
        now.friend is some(marks) and marks != was.marks()
      }
    }
  }
}

pub fn Challenges.new() -> Challenges { Challenges {} }

fn Challenges.position_of(self, lineup: Lineup) -> Int? {
  @kept.find_where(it => it.lineup == lineup)
}

pub fn Challenges.find(self, lineup: Lineup) -> Challenge? { @kept[try @position_of(lineup)] }

// The puzzles that are still to be played.
pub fn Challenges.waiting(self) -> List<Arrangement> {
  claim every it in @kept {
    every i in it.goes.size..5 { result.has(it.lineup[i]) }
  }

  @kept.flat_map(it => it.lineup[it.goes.size..])
}

// Starts a challenge, or returns to it. Marks that are just the player's are from their own link.
pub fn Challenges.open(edit self, lineup: Lineup, friend: Scorecard?) {
  spec before = old @kept
  claim if before.all(it => it.lineup != lineup) {
    @kept == [Challenge { lineup, friend }] + before[..min(before.size, 9)]
  } else {
    @kept.size == before.size and every i, was in before {
      @kept[i]
        == if was.lineup == lineup
            and friend is some(marks)
            and (was.friend is none or marks != was.marks()) {
              Challenge { ..was, friend }
            } else {
              was
            }
    }
  }

  if @position_of(lineup) is some(at) {
    marks = friend else return
    if @kept[at].friend is none or marks != @kept[at].marks() { @kept[at].friend = friend }
  } else {
    @kept.truncate(most_kept - 1)
    @kept.insert(0, Challenge { lineup, friend })
  }
}

// Takes in a tab's own copy of a challenge, after a hand-in there. Returns false if that puzzle had
// been handed in already.
pub fn Challenges.record(edit self, played: Challenge) -> Bool {
  spec before = old @kept
  claim result == before.all(it => it.lineup != played.lineup or it.goes.size < played.goes.size)

  // There's only room for one that's missing if storage was damaged or wiped while it was played.
  spec is_put_back = before.size < 10 and before.all(it => it.lineup != played.lineup)
  claim @kept.size == before.size + (if is_put_back { 1 } else { 0 })
  claim if is_put_back { @kept[before.size] == played }
  claim every i, was in before {
    if result and was.lineup == played.lineup {
      @kept[i].lineup == was.lineup
        and @kept[i].friend == was.friend
        and @kept[i].goes == was.goes + played.goes[was.goes.size..]
    } else {
      @kept[i] == was
    }
  }

  at = @position_of(played.lineup) else {
    if @kept.size < most_kept { @kept.push(played) }
    return true
  }

  done = @kept[at].goes.size
  if done >= played.goes.size { return false }
  @kept[at].goes.extend(played.goes[done..])
  true
}

// A tab plays on from its own copy if the kept one has been dropped, or dropped and begun again.
pub fn Challenges.latest(self, own: Challenge) -> Challenge {
  claim result.lineup == own.lineup and result.goes.size >= own.goes.size
  claim every it in @kept {
    if it.lineup == own.lineup and it.goes.size >= own.goes.size { result == it }
  }

  if @find(own.lineup) is some(it) and it.goes.size >= own.goes.size { it } else { own }
}

// The goes and their marks outlast a reload.
pub proof fn reads_back(challenges: Challenges) {
  claim json.try_decode<Challenges>(json.encode(challenges)) == challenges
}
