// A stroke is what the pen leaves between going down and coming up.
//
// Drawing speed mustn't affect the score. A stroke keeps no times, but a slow pen also reports more
// places along the same line than a quick one. So a stroke keeps only the places where it bends.
import json { Json }
import ./vector { Vector }

// The board is far smaller than this, but a kept sketch may have ink that's off it.
const farthest = 4000

pub type Coordinate = Int where -farthest <= it <= farthest
pub data Point { x: Coordinate, y: Coordinate }

pub fn Point.nearest(place: Vector) -> Point {
  claim if place.x.abs() <= 4000.0 { (F64(result.x) - place.x).abs() <= 0.501 }
  claim if place.y.abs() <= 4000.0 { (F64(result.y) - place.y).abs() <= 0.501 }

  Point { x: coordinate(place.x), y: coordinate(place.y) }
}

fn coordinate(exact: F64) -> Coordinate { exact.round().to_int_clamped(-farthest, farthest) }

pub fn Point.place(self) -> Vector { Vector { x: F64(@x), y: F64(@y) } }

// Whether this is on the straight line from `from` to `to`, which includes its ends.
fn Point.is_between(self, from: Point, to: Point) -> Bool {
  min(from.x, to.x) <= @x <= max(from.x, to.x)
    and min(from.y, to.y) <= @y <= max(from.y, to.y)
    and (@x - from.x) * (to.y - from.y) == (@y - from.y) * (to.x - from.x)
}

// The bends begin with the place where the pen went down, once the tip has moved from there.
pub type Stroke { bends: List<Point> = [], pub readonly tip: Point }
pub Stroke is Json

pub fn Stroke.new(start: Point) -> Stroke { Stroke { tip: start } }

pub fn Stroke.has_moved(self) -> Bool { not @bends.is_empty() }

pub spec fn Stroke.points(self) -> [Point] { @bends + [@tip] }

pub fn Stroke.places(self) -> List<Vector> { (@bends + [@tip]).map(point => point.place()) }

pub fn Stroke.extended_to(take self, point: Point) -> Stroke {
  claim result.tip == point

  // No bend is ever lost. The old tip is only left out if the line still goes through it.
  claim result.bends == old @bends + [old @tip]
    or (result.bends == old @bends
      and (point == old @tip
        or (old @bends.last() is some(last) and (old @tip).is_between(last, point))))

  if point == @tip { return self }
  goes_straight_on = @bends.last() is some(bend) and @tip.is_between(bend, point)
  Stroke { bends: if goes_straight_on { @bends } else { @bends + [@tip] }, tip: point }
}

pub proof fn pausing_changes_nothing(stroke: Stroke) {
  claim stroke.extended_to(stroke.tip) == stroke
}

// A pen that's seen partway along a line leaves the same stroke as one that's only seen at its end.
pub proof fn slowing_changes_nothing(stroke: Stroke, partway: Point, end: Point) {
  require partway.is_between(stroke.tip, end)
  claim stroke.extended_to(partway).extended_to(end) == stroke.extended_to(end)

  if partway != stroke.tip and stroke.bends.last() is some(bend) {
    heads_the_same_way(bend, stroke.tip, partway, end)
  }
}

proof fn heads_the_same_way(bend: Point, tip: Point, partway: Point, end: Point) {
  require partway != tip and partway.is_between(tip, end)

  claim tip.is_between(bend, partway) == tip.is_between(bend, end)
  claim if tip.is_between(bend, end) { partway.is_between(bend, end) }

  parallels_agree(
    tip.x - bend.x,
    tip.y - bend.y,
    partway.x - tip.x,
    partway.y - tip.y,
    end.x - tip.x,
    end.y - tip.y,
  )
}

// If the directions v and w are parallel, then u is parallel to both of them or to neither.
proof fn parallels_agree(ux: Int, uy: Int, vx: Int, vy: Int, wx: Int, wy: Int) {
  require (vx != 0 or vy != 0) and (wx != 0 or wy != 0) and vx * wy == vy * wx

  claim (ux * vy == uy * vx) == (ux * wy == uy * wx)

  // Each cross product is a multiple of the other, so they are zero together.
  prove vx * (ux * wy - uy * wx) == wx * (ux * vy - uy * vx)

  // This one is for when v and w are upright, and the first says nothing.
  prove vy * (ux * wy - uy * wx) == wy * (ux * vy - uy * vx)
}
