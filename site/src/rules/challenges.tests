import ./helpers { path, ring, sample_lineup, stroke_along }

// A go is known by its marks.
fn go_of(mark: Int) -> Go {
  sketch: List<Ink> = [Ink { stroke: stroke_along(path([(0, mark), (9, mark)])) }]
  Go { sketch, marks: Marks { closeness: mark, shape: 0 } }
}

fn played(lineup: Lineup, marks: [Int]) -> Challenge {
  Challenge { lineup, goes: marks.map(go_of) }
}

fn numbered(number: Int) -> Lineup { sample_lineup()[..4] + [ring(2 + number / 9, 1, number % 9)] }

fn scorecard_of(mark: Int) -> Scorecard { List.filled(5, Marks { closeness: mark, shape: mark }) }

test "the ten that were started last are kept, and returning to one doesn't start it again" {
  var challenges = Challenges()
  challenges.open(numbered(0), none)
  expect challenges.record(played(numbered(0), [10]))
  for number in 1..=9 { challenges.open(numbered(number), none) }
  challenges.open(numbered(0), none)
  expect challenges.kept.map(it => it.lineup) == List.filled_by(10, i => numbered(9 - i))
  expect challenges.kept[9].next_index() == 1
  challenges.open(numbered(10), none)
  expect challenges.kept.size == 10 and challenges.find(numbered(0)) is none
  challenges.open(numbered(0), none)
  expect challenges.kept[0].next_index() == 0
}

test "a second hand-in on a puzzle is refused, however far the first tab has gone on" {
  var challenges = Challenges()
  challenges.open(sample_lineup(), none)
  for done in 1..=5 {
    first = played(sample_lineup(), [10, 20, 30, 40, 50][..done])
    expect challenges.record(first) and challenges.waiting() == sample_lineup()[done..]
    for late in 1..=done {
      second = played(sample_lineup(), List.filled(late, 99))
      expect not challenges.record(second) and challenges.latest(second) == first
    }
  }

  expect challenges.kept[0].next_index() is none
}

test "a friend's marks replace an earlier friend's, and outlast a link that has none" {
  var challenges = Challenges()
  challenges.open(sample_lineup(), scorecard_of(1))
  challenges.open(sample_lineup(), scorecard_of(2))
  challenges.open(sample_lineup(), none)
  expect challenges.record(Challenge { ..played(sample_lineup(), [10]), friend: scorecard_of(1) })
  expect challenges.kept == [Challenge { ..played(sample_lineup(), [10]), friend: scorecard_of(2) }]
}

test "my own marks only stand in for a friend's if none are kept, and any others replace those" {
  var challenges = Challenges()
  mine = played(sample_lineup(), [10, 20, 30, 40, 50])
  expect challenges.record(mine)
  own = Scorecard.of(mine.marks())
  nearly = Scorecard.of(mine.marks()[..4] + [Marks { closeness: 50, shape: 1 }])
  for (linked, kept) in [(own, own), (nearly, nearly), (own, nearly)] {
    challenges.open(sample_lineup(), linked)
    expect challenges.kept == [Challenge { ..mine, friend: kept }]
  }
}

test "a tab plays on in a challenge that's been dropped, and catches up one that's begun again" {
  var challenges = Challenges()
  for number in 0..10 { challenges.open(numbered(number), none) }
  others = copy challenges
  own = played(sample_lineup(), [10, 20])
  expect challenges.record(own) and challenges == others and challenges.latest(own) == own
  challenges.open(sample_lineup(), none)
  expect challenges.record(played(sample_lineup(), [99])) and challenges.latest(own) == own
  expect challenges.record(played(sample_lineup(), [10, 20, 30]))
  expect challenges.kept[0] == played(sample_lineup(), [99, 20, 30])
}

fn repeated(item: Str, count: Int) -> Text { "[" + List<Text>.filled(count, item).join(",") + "]" }

fn can_read(copies: Int = 1, puzzles: Int = 5, goes: Int = 5, strokes: Int = 1) -> Bool {
  sketch = repeated(`{"stroke":{"bends":[{"x":0,"y":0}],"tip":{"x":9,"y":0}}}`, strokes)
  go = `{"sketch":` + sketch + `,"marks":{"closeness":1,"shape":2}}`
  lineup = repeated(`{"track":{"road":3},"reach":4}`, puzzles)
  challenge = `{"lineup":` + lineup + `,"goes":` + repeated(go, goes) + "}"
  json.try_decode<Challenges>(`{"kept":` + repeated(challenge, copies) + "}") is not none
}

test "stored text is refused if it has a challenge twice, too few puzzles, a sixth go or no ink" {
  expect can_read()
  expect not can_read(copies: 2) and not can_read(puzzles: 4)
  expect not can_read(goes: 6) and not can_read(strokes: 0)
}
