import ./helpers { all_arrangements, sample_codes, sample_lineup }

test "every arrangement's code reads back" {
  for arrangement in all_arrangements() { expect read_code(code_for(arrangement)) == arrangement }
}

test "a damaged code is refused" {
  code = each(
    "",
    "ring",
    "ring-",
    "ring-5-2",
    "ring-2-5-4",
    "ring-9-1-4",
    "road-2-9",
    "road-2-2-4",
    "moon-2-1-4",
    "hills-2-x-4",
  )
  expect read_code(code) is none
}

test "any five codes read back in their order" (lineup: Lineup) {
  expect read_lineup(codes_for(lineup)) == lineup
}

test "a list that isn't just five codes is refused" {
  expect codes_for(sample_lineup()) == sample_codes
  four = sample_codes.cut_last(',').0
  for codes in [
    "",
    four,
    "{four},",
    "{four},moon-2-1-4",
    "{sample_codes},",
    "{sample_codes},road-4-4",
  ] {
    expect (codes, read_lineup(codes)) == (codes, none)
  }
}

test "any marks read back" (scorecard: Scorecard) {
  expect read_scorecard(pairs_for(scorecard)) == scorecard
}

test "marks are five pairs of whole numbers from 0 to 100, with closeness first" {
  four = "1-2,3-4,5-6,7-8"
  expect read_scorecard("{four},100-0")?.last() == Marks { closeness: 100, shape: 0 }
  expect read_scorecard("") is none and read_scorecard(four) is none
  last = each(
    "",
    "9",
    "9-",
    "-9",
    "101-0",
    "0-101",
    "9--0",
    "+9-9",
    "9.5-9",
    "9-9-9",
    "9-9,9-9",
    "9-9,",
    " 9-9",
    "99999999999999999999-9",
  )
  expect read_scorecard("{four},{last}") is none
}
