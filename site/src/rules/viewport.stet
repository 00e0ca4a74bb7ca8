// The board as one window shows it. Its frame is scaled to fit a box of pixels, and centered there,
// so more than the frame shows unless they're the same shape.
import ./frame { Frame }
import ./vector { Vector }

pub data Viewport { frame: Frame, box: Vector }

// The place on the board that's under a pixel, counted from the box's top left corner.
pub fn Viewport.place_under(self, pixel: Vector) -> Vector {
  (pixel - @box / 2.0) / min(@box.x / @frame.width, @box.y / @frame.height)
}

// The edges are whole units, so that rounding a stroke's places can't take them over.
pub fn Viewport.nearest_shown(self, place: Vector) -> Vector {
  corner = @place_under(@box)
  right = max(@frame.width / 2.0, corner.x.floor())
  bottom = max(@frame.height / 2.0, corner.y.floor())
  Vector { x: place.x.clamp(-right, right), y: place.y.clamp(-bottom, bottom) }
}
