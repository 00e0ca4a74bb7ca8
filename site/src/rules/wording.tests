import ./arrangement { Ratio }
import ./helpers { ring, road }

test "a journey says how far the wheel goes" {
  expect journey(:hills(3, 1)) == "The wheel turns 3 times over 1 hill."
  expect journey(:ring(Ratio { track: 5, wheel: 2 }))
    == "A wheel of size 2 rolls twice around the inside of a ring of size 5."
  expect journey(:wheel(Ratio { track: 4, wheel: 2 }))
    == "A wheel of size 2 rolls once around a fixed wheel of size 4."
  expect journey(:peg(Ratio { track: 2, wheel: 3 }))
    == "A hoop of size 3 swings 3 times around a peg of size 2."
}

test "curves get their proper names" {
  expect curve_name(road(2, 6)) == "a prolate cycloid"
  expect curve_name(ring(3, 2, 4)) == "a deltoid"
  expect curve_name(ring(6, 3, 2)) == "an ellipse"
  expect curve_name(Arrangement { track: :wheel(Ratio { track: 2, wheel: 2 }), reach: 4 })
    == "a cardioid"
  expect curve_name(Arrangement { track: :peg(Ratio { track: 2, wheel: 3 }), reach: 4 })
    == "a nephroid"
}
