import ./helpers { in_lowest_terms, ring, road }

test "deals are varied, and have loops, sharp points and smooth curves among them" {
  dealt = List.filled_by(100, seed => deal(seed, [road(2, 4)]).arrangement())
  expect Set.of(dealt).size > 60
  expect 20 <= dealt.count(it => it.loop_count() > 0) <= 50
  expect 20 <= dealt.count(it => it.sharp_point_count() > 0) <= 50
  expect 30 <= dealt.count(it => it.track.is_closed()) <= 80
}

test "a deal is never the last puzzle again, in other sizes" {
  set_time_limit(120s)
  for seed in 0..200 {
    dealt = deal(seed, [ring(4, 2, 4)]).arrangement()
    expect (seed, dealt.is_shuttle()) == (seed, false)
  }
}

test "a deal is never a level or an avoided puzzle, in any sizes" {
  set_time_limit(120s)
  avoided = [ring(6, 2, 2), ring(4, 2, 6), road(3, 4)]
  banned = tour.levels.map(level => level.arrangement) + [ring(3, 1, 2), ring(2, 1, 6), road(3, 4)]
  for seed in 0..200 {
    dealt = deal(seed, avoided).arrangement()
    expect (seed, banned.has(in_lowest_terms(dealt))) == (seed, false)
  }
}
