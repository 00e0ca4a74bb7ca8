// One rub of the eraser, from press to release.
//
// A stroke's places are whole units, so a cut's end has to be rounded. If each move cut what the
// last had left, the ink would creep. So a rub marks what it takes on the sketch as it first was.
import ./pace { Ink, Pace }
import ./stroke { Point, Stroke }
import ./vector { Vector }

pub const reach = 20.0

// A speck is grazed if it's out of reach, but wouldn't be once it was rounded. No piece ends there,
// or a second tap on the same spot would find ink to take.
type Wear = whole | grazed | gone

// A stroke is rubbed out in specks: one at each bend, and one for each unit across or down between.
data Speck { place: Vector, point: Point, is_bend: Bool, wear: Wear = :whole }

pub type Rub {
  pub readonly before: List<Ink>,
  pub readonly tip: Vector,
  specks: List<List<Speck>>,  // Those of each stroke.
}

pub fn Rub.new(sketch: [Ink], start: Vector) -> Rub {
  var rub = Rub { before: sketch, tip: start, specks: sketch.map(ink => specks_of(ink.stroke)) }
  rub.move_to(start)
  rub
}

// The eraser goes in a straight line, however far apart the places that it's seen at are.
pub fn Rub.move_to(edit self, place: Vector) {
  for edit specks in @specks { sweep(edit specks, @tip, place) }
  @tip = place
}

// The sketch as it is now, with each stroke's pieces where that stroke was.
pub fn Rub.left(self) -> List<Ink> {
  var left = List<Ink>()
  for i, ink in @before { left.append(pieces_of(ink, @specks[i])) }
  left
}

fn specks_of(stroke: Stroke) -> List<Speck> {
  bends = stroke.places()
  var specks: List<Speck> = [speck_at(bends[0], true)]
  for i in 1..bends.size {
    link = bends[i] - bends[i - 1]
    steps = max(link.x.abs(), link.y.abs()).to_int_clamped()
    for step in 1..=steps {
      specks.push(speck_at(bends[i - 1] + link * F64(step) / F64(steps), step == steps))
    }
  }

  specks
}

fn speck_at(place: Vector, is_bend: Bool) -> Speck {
  Speck { place, point: Point.nearest(place), is_bend }
}

fn sweep(edit specks: List<Speck>, from: Vector, to: Vector) {
  for edit speck in specks {
    if speck.wear == :gone { continue }
    gap = speck.place.distance_to_link(from, to)
    if gap <= reach {
      speck.wear = :gone
    } else if gap <= reach + 1.0 and speck.point.place().distance_to_link(from, to) <= reach {
      speck.wear = :grazed
    }
  }
}

fn pieces_of(ink: Ink, specks: [Speck]) -> List<Ink> {
  if specks.all(speck => speck.wear != :gone) { return [ink] }
  spared_runs(specks)
    .map(((first, last)) => stroke_over(specks[first..=last]))
    .filter(stroke => stroke.has_moved())
    .map(stroke => Ink { stroke, is_too_quick: ink.is_too_quick and has_quick_turn(stroke) })
}

// The first and the last whole speck of each stretch in which none has gone.
fn spared_runs(specks: [Speck]) -> List<(Int, Int)> {
  var runs = List<(Int, Int)>()
  var is_cut = true
  for i, speck in specks {
    match speck.wear {
      :gone => is_cut = true
      :grazed => {}
      :whole => {
        if is_cut { runs.push((i, i)) } else { runs[runs.size - 1].1 = i }
        is_cut = false
      }
    }
  }

  runs
}

fn stroke_over(run: [Speck]) -> Stroke {
  var stroke = Stroke(run[0].point)
  for speck in run {
    if speck.is_bend { stroke = stroke.extended_to(speck.point) }
  }

  stroke.extended_to(run[run.size - 1].point)
}

// A stroke doesn't keep where it was too quick, so this goes by a pen that's seen at its bends.
fn has_quick_turn(stroke: Stroke) -> Bool {
  places = stroke.places()
  var pace = Pace(places[0])
  for place in places { pace = pace.moved_to(place) }
  pace.is_too_quick
}
