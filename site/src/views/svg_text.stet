// Turns places into the text that SVG's attributes take.
import ../rules/vector { Vector }

fn pair(place: Vector) -> Text { "{place.x.to_fixed(1)} {place.y.to_fixed(1)}" }

pub fn path_through(places: [Vector]) -> Text { "M" + places.map(pair).join("L") }

pub fn moved_to(place: Vector, angle: F64 = 0.0) -> Text {
  "translate({pair(place)}) rotate({angle.to_degrees().to_fixed(2)})"
}
