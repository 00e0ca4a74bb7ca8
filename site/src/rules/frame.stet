// The part of the board that's always in view. It's scaled to fit its box, and centered there.
import ./arrangement { Track }
import ./vector { Vector }

pub data Frame { width: F64, height: F64 }

pub fn Frame.around(track: Track) -> Frame {
  if track.is_closed() {
    Frame { width: 650.0, height: 650.0 }
  } else {
    Frame { width: 980.0, height: 480.0 }
  }
}

pub fn Frame.view_box(self) -> Text { "{-@width / 2.0} {-@height / 2.0} {@width} {@height}" }

// The place on the board that's under a pixel of a box, counted from the box's top left corner.
pub fn Frame.place_under(self, pixel: Vector, box: Vector) -> Vector {
  (pixel - box / 2.0) / min(box.x / @width, box.y / @height)
}

// All that shows in a box, which is more than the frame unless they're the same shape. Its edges
// are whole units, so that rounding a stroke's places can't take them over.
pub fn Frame.shown_in(self, box: Vector) -> Frame {
  corner = @place_under(box, box)
  Frame { width: max(@width, 2.0 * corner.x.floor()), height: max(@height, 2.0 * corner.y.floor()) }
}

pub fn Frame.nearest_to(self, place: Vector) -> Vector {
  (right, bottom) = (@width / 2.0, @height / 2.0)
  Vector { x: place.x.clamp(-right, right), y: place.y.clamp(-bottom, bottom) }
}
