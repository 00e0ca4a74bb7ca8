import ./helpers { all_arrangements }

test "every arrangement's code reads back" {
  for arrangement in all_arrangements() { expect read_code(code_for(arrangement)) == arrangement }
}

test "a damaged code is refused" {
  code = each(
    "",
    "ring",
    "ring-",
    "ring-5-2",
    "ring-2-5-4",
    "ring-9-1-4",
    "road-2-9",
    "road-2-2-4",
    "moon-2-1-4",
    "hills-2-x-4",
  )
  expect read_code(code) is none
}
