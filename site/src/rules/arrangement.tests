import ./helpers { ring, road }

fn counts(arrangement: Arrangement) -> (Int, Int) {
  (arrangement.loop_count(), arrangement.sharp_point_count())
}

test "a wheel goes around until it's first back as it began" {
  expect Ratio { track: 3, wheel: 1 }.laps() == 1
  expect Ratio { track: 5, wheel: 2 }.laps() == 2
  expect Ratio { track: 4, wheel: 2 }.laps() == 1
  expect Ratio { track: 4, wheel: 6 }.laps() == 3
}

test "a ring has to be larger than its wheel, and a peg smaller than its hoop" {
  same = Ratio { track: 2, wheel: 2 }
  expect not Track.ring(same).has_room() and not Track.peg(same).has_room()
  expect Track.wheel(same).has_room()
}

test "on a road, the dot's place decides between waves, sharp points and loops" {
  expect counts(road(3, 2)) == (0, 0)
  expect counts(road(3, 4)) == (0, 3)
  expect counts(road(3, 6)) == (3, 0)
}

test "in a ring, the wheel's size matters too" {
  expect counts(ring(5, 2, 4)) == (0, 5)
  expect counts(ring(5, 2, 6)) == (5, 0)
  expect counts(ring(5, 3, 6)) == (0, 0)
  expect counts(ring(5, 3, 3)) == (5, 0)
  expect counts(ring(4, 2, 6)) == (0, 0)
  expect ring(4, 2, 4).is_shuttle() and not ring(4, 2, 3).is_shuttle()
}

test "arrangements are alike if they only differ in scale" {
  expect ring(4, 2, 4).is_like(ring(6, 3, 4)) and road(2, 4).is_like(road(2, 4))
  expect not ring(4, 2, 4).is_like(ring(4, 1, 4)) and not ring(4, 2, 4).is_like(ring(4, 2, 3))
  around = Arrangement { track: :wheel(Ratio { track: 2, wheel: 1 }), reach: 4 }
  expect not around.is_like(ring(2, 1, 4)) and not road(2, 4).is_like(road(3, 4))
}
