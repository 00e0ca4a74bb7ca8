import ./arrangement { Arrangement, CircleSize, Ratio, Reach, Track, Turns }
import ./stroke { Point, Stroke }
import ./vector { Vector }

pub fn path(corners: [(Int, Int)]) -> List<Vector> {
  corners.map(((x, y)) => Vector { x: F64(x), y: F64(y) })
}

// Every arrangement that there is, with each ratio in its lowest terms.
pub fn all_arrangements() -> List<Arrangement> {
  var tracks = List<Track>()
  for turns in 2..=4 {
    tracks.push(:road(turns))
    for count in 1..=3 { tracks.push(:hills(turns, count)) }
  }

  for track in 1..=8 {
    for wheel in 1..=8 {
      ratio = Ratio { track, wheel }
      if track.gcd(wheel) == 1 { tracks.extend([:ring(ratio), :wheel(ratio), :peg(ratio)]) }
    }
  }

  tracks.retain(track => track.has_room())
  tracks.flat_map(track => List.filled_by(9, reach => Arrangement { track, reach }))
}

pub fn road(turns: Turns, reach: Reach) -> Arrangement {
  Arrangement { track: :road(turns), reach }
}

pub fn ring(track: CircleSize, wheel: CircleSize, reach: Reach) -> Arrangement {
  Arrangement { track: :ring(Ratio { track, wheel }), reach }
}

pub fn stroke_along(places: [Vector]) -> Stroke {
  var stroke = Stroke(Point.nearest(places[0]))
  for place in places { stroke = stroke.extended_to(Point.nearest(place)) }
  stroke
}
