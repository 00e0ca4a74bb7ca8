// One player's marks for a whole challenge, and how they compare with another's.
import ./lineup { lineup_size }
import ./marks { Marks }

pub type Scorecard = List<Marks> where it.size == lineup_size

pub data Totals { closeness: Int, shape: Int, stars: Int }

pub fn totals_of(marks: [Marks]) -> Totals {
  claim result.closeness == marks.sum(it => it.closeness)
  claim result.shape == marks.sum(it => it.shape)
  claim result.stars == marks.sum(it => it.stars())

  var totals = Totals { closeness: 0, shape: 0, stars: 0 }
  for pair in marks {
    totals.closeness += pair.closeness
    totals.shape += pair.shape
    totals.stars += pair.stars()
  }

  totals
}

pub fn Totals.both_marks(self) -> Int { @closeness + @shape }

pub type Winner = me | friend | neither

pub fn winner_of(mine: Totals, theirs: Totals) -> Winner {
  claim (result == :me) == beats(mine, theirs)
  claim (result == :friend) == beats(theirs, mine)

  my_rank = (mine.stars, mine.both_marks())
  their_rank = (theirs.stars, theirs.both_marks())
  if my_rank > their_rank { :me } else if my_rank < their_rank { :friend } else { :neither }
}

spec fn beats(one: Totals, other: Totals) -> Bool {
  if one.stars != other.stars { return one.stars > other.stars }
  one.closeness + one.shape > other.closeness + other.shape
}

// Two friends who swap links are never both told that they won, or that they lost.
pub proof fn friends_agree(mine: Totals, theirs: Totals) {
  claim (winner_of(mine, theirs) == :me) == (winner_of(theirs, mine) == :friend)
  claim (winner_of(mine, theirs) == :neither) == (winner_of(theirs, mine) == :neither)
}
