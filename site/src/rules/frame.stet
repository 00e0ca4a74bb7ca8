// The part of the board that's always in view, whatever the window.
import ./arrangement { Track }
import ./vector { Vector }

pub data Frame { width: F64, height: F64 }

pub fn Frame.around(track: Track) -> Frame {
  if track.is_closed() {
    Frame { width: 650.0, height: 650.0 }
  } else {
    Frame { width: 980.0, height: 480.0 }
  }
}

pub fn Frame.view_box(self) -> Text { "{-@width / 2.0} {-@height / 2.0} {@width} {@height}" }

pub fn Frame.nearest_to(self, place: Vector) -> Vector {
  (right, bottom) = (@width / 2.0, @height / 2.0)
  Vector { x: place.x.clamp(-right, right), y: place.y.clamp(-bottom, bottom) }
}
