// A sketch is a list of ink, with one item for each finished stroke.
import ./stroke { Stroke }

pub data Ink { stroke: Stroke, is_too_quick: Bool = false }

// Marking is only ever given the strokes themselves.
pub fn strokes_of(sketch: [Ink]) -> List<Stroke> { sketch.map(ink => ink.stroke) }
