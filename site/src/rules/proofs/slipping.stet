// The rim that has been unrolled, and the track that has been covered, are both measured here in
// the wheel's teeth. With `never_skips_a_tooth`, that makes them equally long over each step.
part of machine

// Whether a length is that of so many of the wheel's teeth, to within a millionth of a unit.
spec fn spans(machine: Machine, length: F64, tooth_count: Int) -> Bool {
  (length - F64(tooth_count) * machine.tooth_length()).abs() <= 1e-6
}

pub proof fn the_rim_unrolls_by_its_teeth(machine: Machine, step: Int) {
  spec track = machine.arrangement.track

  require 0 <= step <= track.last_step()

  spec mesh = track.mesh_at(step)
  spec spin = machine.pose_at(step).spin
  spec tilt = machine.spot_at(mesh.track_tooth).tilt

  // The wheel's turn is measured against the track's tilt. A hoop turns the other way.
  spec turn = if track is :peg(_) { tilt - spin } else { spin - tilt }
  claim spans(machine, turn * machine.wheel_radius, mesh.wheel_tooth)

  arc_is_in_teeth(machine.wheel_radius, mesh.wheel_tooth, track.wheel_teeth())
  if track.ratio() is some(ratio) {
    arc_is_in_teeth(machine.track_radius, mesh.track_tooth, teeth(ratio.track))
  } else {
    prove 0.0 <= machine.wheel_radius * angle_of(step, track.wheel_teeth()) <= 8000.0
  }

  spec angle = angle_of(mesh.wheel_tooth, track.wheel_teeth())
  tilt_cancels(tilt, angle, machine.wheel_radius, F64(mesh.wheel_tooth) * machine.tooth_length())
}

pub proof fn a_round_track_is_covered_by_its_teeth(machine: Machine, step: Int, ratio: Ratio) {
  spec track = machine.arrangement.track

  require track.ratio() == ratio and 0 <= step <= track.last_step()

  spec tooth = track.mesh_at(step).track_tooth
  spec contact = machine.pose_at(step).contact
  spec tilt = machine.spot_at(tooth).tilt
  spec radius = machine.track_radius

  // In a ring, the wheel starts at the bottom and goes counterclockwise.
  claim identical(contact, clock_hand(tilt) * if track is :ring(_) { -radius } else { radius })
  claim spans(machine, (if track is :ring(_) { -tilt } else { tilt }) * radius, tooth)

  spec angle = angle_of(tooth, teeth(ratio.track))
  equal_teeth_add_up(
    tooth,
    tau * radius / F64(teeth(ratio.track)),
    machine.tooth_length(),
    radius,
    angle,
  )
  prove identical(tilt, if track is :ring(_) { -angle } else { angle })
}

// On hills, this stops at the distance that `ground_at` is asked for.
pub proof fn an_open_track_is_covered_by_its_teeth(machine: Machine, step: Int) {
  spec track = machine.arrangement.track

  require not track.is_closed() and 0 <= step <= track.last_step()

  spec contact = machine.pose_at(step).contact
  spec distance = machine.wheel_radius * angle_of(step, track.wheel_teeth())
  claim identical(contact, machine.ground_at(distance).place) and spans(machine, distance, step)
  claim if track is :road(_) { spans(machine, contact.x + half_journey, step) }
}

proof fn arc_is_in_teeth(radius: F64, tooth: Int, all_teeth: Int) {
  require 0.0 <= radius <= 2400.0 and 0 <= tooth <= 5760 and 720 <= all_teeth <= 5760

  spec angle = angle_of(tooth, all_teeth)
  claim 0.0 <= angle <= 51.0
  claim (radius * angle - F64(tooth) * (tau * radius / F64(all_teeth))).abs() <= 1e-9
}

proof fn tilt_cancels(tilt: F64, angle: F64, radius: F64, length: F64) {
  require tilt.abs() <= 1000.0 and 0.0 <= angle <= 51.0 and 10.0 <= radius <= 300.0
  require (radius * angle - length).abs() <= 1e-9

  claim (((tilt + 1.0 * angle) - tilt) * radius - length).abs() <= 1e-6
  claim ((tilt - (tilt + -1.0 * angle)) * radius - length).abs() <= 1e-6
}

proof fn equal_teeth_add_up(count: Int, these: F64, those: F64, radius: F64, angle: F64) {
  require 0 <= count <= 5760 and 0.0 <= those <= 3.0 and (these - those).abs() <= 1e-12
  require 0.0 <= radius <= 2400.0 and 0.0 <= angle <= 51.0
  require (radius * angle - F64(count) * these).abs() <= 1e-9

  claim (angle * radius - F64(count) * those).abs() <= 1e-6
  claim (-(-angle) * radius - F64(count) * those).abs() <= 1e-6
}
