import ./helpers { in_lowest_terms, lineup_of, ring, road, sample_lineup }
import ./link { code_for }

// This goes by what can be seen in each curve, and doesn't use the dealer's idea of likeness.
fn expect_well_dealt(dealt: Lineup, newest: Lineup) {
  expect dealt.map(it => code_for(it).cut('-').0.text())
    == ["road", "hills", "ring", "wheel", "peg"]
  var seen = List<(Bool, Bool)>()
  for arrangement in dealt {
    features = Puzzle(arrangement).features
    seen.push((not features.loops.is_empty(), not features.sharp_points.is_empty()))
  }

  expect seen.has((true, false)) and seen.has((false, true)) and seen.has((false, false))
  banned = tour.levels.map(level => level.arrangement) + newest.map(in_lowest_terms)
  expect dealt.all(it => it.reach > 0 and not banned.has(in_lowest_terms(it)))
}

test "200 challenges in a row each keep every rule of dealing" {
  set_time_limit(120s)
  var kept: List<Lineup> = [sample_lineup()]
  for seed in 0..200 {
    dealt = deal_lineup(seed, kept)
    expect_well_dealt(dealt, kept[0])
    kept.insert(0, dealt)
  }

  expect Set.of(kept.flat_map(it => it)).size > 150
}

test "a challenge can be dealt after one that used up a track's sharp or smooth puzzles" {
  set_time_limit(120s)
  newest = lineup_of(
    each(
      "road-3-4,road-4-4,peg-1-2-4,peg-1-3-4,peg-4-6-4",
      "road-2-1,road-3-1,road-3-2,road-4-1,road-4-2",
    )
  )
  for seed in 0..10 { expect_well_dealt(deal_lineup(seed, [newest]), newest) }
}

test "the same seed doesn't deal an older challenge again" {
  older = deal_lineup(1, [sample_lineup()])
  expect deal_lineup(1, [sample_lineup(), older]) != older
}

test "a teacher may choose any playable puzzles that aren't like a level or each other" {
  expect is_fair(sample_lineup()) and is_fair(sample_lineup().reversed())
  expect is_fair(lineup_of("road-2-0,road-4-0,road-3-4,ring-4-2-1,ring-2-1-8"))
  for unfair in [road(3, 5), road(2, 4), ring(6, 2, 4)] {
    for at in 0..5 {
      var changed: List<Arrangement> = sample_lineup()
      changed[at] = unfair
      expect not is_fair(changed)
    }
  }

  expect not is_fair(lineup_of("ring-2-1-1,hills-2-2-2,ring-5-1-7,wheel-3-1-4,ring-4-2-1"))
  expect not is_fair(lineup_of("road-3-4,road-3-4,ring-5-1-7,wheel-3-1-4,peg-2-3-2"))
}
