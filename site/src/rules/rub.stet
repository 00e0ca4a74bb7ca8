// One rub of the eraser, from press to release.
//
// A stroke's places are whole units, so a cut's end has to be rounded. If each move cut what the
// last had left, the ink would creep. So a rub marks what it takes on the sketch as it first was.
import ./ink { Ink }
import ./pace { Pace }
import ./stroke { Point, Stroke }
import ./vector { Vector }

pub const reach = 20.0

// A grain is grazed if it's out of reach, but wouldn't be once it was rounded. No piece ends there,
// or a second tap on the same spot would find ink to take.
type Wear = whole | grazed | gone

// A stroke is rubbed out in grains: one at each bend, and one for each unit across or down between.
type Grain { place: Vector, point: Point, is_bend: Bool, wear: Wear = :whole }
  claim @point == Point.nearest(@place)

pub type Rub {
  pub readonly before: List<Ink>,
  pub readonly tip: Vector,
  grains: List<List<Grain>>,  // Those of each stroke.
}
  claim @grains.size == @before.size

pub fn Rub.new(sketch: [Ink], start: Vector) -> Rub {
  var rub = Rub { before: sketch, tip: start, grains: sketch.map(ink => grains_of(ink.stroke)) }
  rub.move_to(start)
  rub
}

// The eraser goes in a straight line, however far apart the places that it's seen at are.
pub fn Rub.move_to(edit self, place: Vector) {
  claim @before == old @before and identical(@tip, place)
  claim every i, grains in @grains { is_swept(old @grains[i], grains, old @tip, place) }

  for edit grains in @grains { sweep(edit grains, @tip, place) }
  @tip = place
}

// The sketch as it is now, with each stroke's pieces where that stroke was.
pub fn Rub.left(self) -> List<Ink> {
  var left = List<Ink>()
  for i, ink in @before { left.append(pieces_of(ink, @grains[i])) }
  left
}

fn grains_of(stroke: Stroke) -> List<Grain> {
  bends = stroke.places()
  var grains: List<Grain> = [grain_at(bends[0], true)]
  for i in 1..bends.size {
    link = bends[i] - bends[i - 1]
    steps = max(link.x.abs(), link.y.abs()).to_int_clamped()
    for step in 1..=steps {
      grains.push(grain_at(bends[i - 1] + link * F64(step) / F64(steps), step == steps))
    }
  }

  grains
}

fn grain_at(place: Vector, is_bend: Bool) -> Grain {
  Grain { place, point: Point.nearest(place), is_bend }
}

// A move takes just the grains that it passes within 20 of. None moves, and none comes back.
spec fn is_swept(before: [Grain], after: [Grain], from: Vector, to: Vector) -> Bool {
  after.size == before.size and every i, grain in after {
    identical(grain, Grain { ..before[i], wear: grain.wear })
      and (grain.wear == :gone)
        == (before[i].wear == :gone or grain.place.distance_to_link(from, to) <= 20.0)
  }
}

fn sweep(edit grains: List<Grain>, from: Vector, to: Vector) {
  claim is_swept(old grains, grains, from, to)

  for edit grain in grains {
    if grain.wear == :gone { continue }
    gap = grain.place.distance_to_link(from, to)
    if gap <= reach {
      grain.wear = :gone
    } else if gap <= reach + 1.0 and grain.point.place().distance_to_link(from, to) <= reach {
      grain.wear = :grazed
    }
  }
}

fn pieces_of(ink: Ink, grains: [Grain]) -> List<Ink> {
  // A stroke that isn't touched stays as it is, with any warning.
  spec is_touched = any grain in grains { grain.wear == :gone }
  claim is_touched or result == [ink]

  // A piece only has places where there's still ink, and a rub never brings on a warning.
  claim every piece in result {
    not is_touched or every point in piece.stroke.points() {
      any grain in grains { grain.point == point and grain.wear != :gone }
    }
  }

  claim every piece in result { ink.is_too_quick or not piece.is_too_quick }

  if grains.all(grain => grain.wear != :gone) { return [ink] }
  spared_runs(grains)
    .map(((first, last)) => stroke_over(grains[first..=last]))
    .filter(stroke => stroke.has_moved())
    .map(stroke => Ink { stroke, is_too_quick: ink.is_too_quick and has_quick_turn(stroke) })
}

// The first and the last whole grain of each stretch in which none has gone.
fn spared_runs(grains: [Grain]) -> List<(Int, Int)> {
  claim every (first, last) in result {
    0 <= first <= last < grains.size and every i in first..=last { grains[i].wear != :gone }
  }

  // No whole grain is left out, or used twice, and a stroke is only cut where one has gone.
  claim every i, grain in grains {
    grain.wear != :whole or any (first, last) in result { first <= i <= last }
  }

  claim every n in 1..result.size {
    any i in result[n - 1].1 + 1..result[n].0 { grains[i].wear == :gone }
  }

  var runs = List<(Int, Int)>()
  var is_cut = true
  for i, grain in grains {
    invariant every (first, last) in runs {
      0 <= first <= last < i and every j in first..=last { grains[j].wear != :gone }
    }

    invariant is_cut
      == (runs.is_empty() or any j in runs[runs.size - 1].1 + 1..i { grains[j].wear == :gone })

    match grain.wear {
      :gone => is_cut = true
      :grazed => {}
      :whole => {
        if is_cut { runs.push((i, i)) } else { runs[runs.size - 1].1 = i }
        is_cut = false
      }
    }
  }

  runs
}

fn stroke_over(run: [Grain]) -> Stroke {
  claim every point in result.points() {
    any grain in run { grain.point == point }
  }

  var stroke = Stroke(run[0].point)
  for grain in run {
    if grain.is_bend { stroke = stroke.extended_to(grain.point) }
  }

  stroke.extended_to(run[run.size - 1].point)
}

// A stroke doesn't keep where it was too quick, so this goes by a pen that's seen at its bends.
fn has_quick_turn(stroke: Stroke) -> Bool {
  places = stroke.places()
  var pace = Pace(places[0])
  for place in places { pace = pace.moved_to(place) }
  pace.is_too_quick
}
