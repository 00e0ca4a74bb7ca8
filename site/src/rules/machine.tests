import ./helpers { all_arrangements }

fn is_at(place: Vector, x: F64, y: F64) -> Bool { place.distance_to(Vector { x, y }) < 1e-6 }

test "a dot on a tire draws the textbook's cycloid" {
  radius = 800.0 / (2.0 * tau)
  for step, dot in Machine(Arrangement { track: :road(2), reach: 4 }).path() {
    t = tau * F64(step) / 720.0
    expect is_at(dot, radius * (t + t.sin()) - 400.0, -radius * t.cos())
  }
}

test "a wheel in a ring twice its size draws a diameter" {
  machine = Machine(Arrangement { track: :ring(Ratio { track: 2, wheel: 1 }), reach: 4 })
  for step, dot in machine.path() {
    expect is_at(dot, 295.0 * (tau * F64(step) / 1440.0).sin(), 0.0)
  }
}

test "a coin on its twin, and a hoop on a peg half its size, both draw a cardioid" {
  coin = Arrangement { track: :wheel(Ratio { track: 1, wheel: 1 }), reach: 4 }
  hoop = Arrangement { track: :peg(Ratio { track: 1, wheel: 2 }), reach: 4 }
  radius = 295.0 / 3.0
  for (arrangement, up) in [(coin, 1.0), (hoop, -1.0)] {
    for dot in Machine(arrangement).path() {
      // Seen from its sharp point, a cardioid is r = 2a(1 + cos θ).
      ray = dot - Vector { y: up * radius }
      expect ray.dot(ray).is_near(2.0 * radius * (ray.length() - up * ray.y), 1e-6)
    }
  }
}

test "the part of the wheel that touches the track is standing still" (arrangement: Arrangement) {
  machine = Machine(arrangement)
  for step in 0..arrangement.track.last_step() by 7 {
    (now, next) = (machine.pose_at(step), machine.pose_at(step + 1))
    spoke = now.contact - now.hub
    expect spoke.length().is_near(machine.wheel_radius, 1e-6)

    turned = spoke.x.atan2(-spoke.y) + next.spin - now.spin
    slip = now.contact.distance_to(next.hub + clock_hand(turned) * machine.wheel_radius)
    expect slip < 0.01 * now.contact.distance_to(next.contact)
  }
}

test "a wheel crosses the hills without sinking into them" {
  machine = Machine(Arrangement { track: :hills(each(2, 3, 4), each(1, 2, 3)), reach: 0 })
  ground = List.filled_by(240, i => machine.ground_at(5.0 * F64(i) - 150.0).place)
  hubs = machine.path()
  expect hubs[0].x.is_near(-400.0, 1e-6) and hubs[hubs.size - 1].x.is_near(400.0, 1e-6)
  for step in 0..hubs.size by 10 {
    expect ground.all(place => place.distance_to(hubs[step]) > machine.wheel_radius - 1e-6)
  }
}

// This takes over where the proofs stop, at the sines and cosines. It measures on the board, and
// includes the steps where a count of teeth wraps around, or a valley meets a hill.
test "on every track, each step covers as much ground as it unrolls rim" {
  set_time_limit(120s)
  for arrangement in all_arrangements().filter(it => it.reach == rim) {
    machine = Machine(arrangement)
    var before = machine.pose_at(0)
    for step in 1..=arrangement.track.last_step() {
      now = machine.pose_at(step)

      // The dot is fixed to the wheel, so the contact's angle from it shows how much has unrolled.
      turn =
        (angle_to_contact(now) - angle_to_contact(before) + tau / 2.0).floor_mod(tau) - tau / 2.0
      covered = before.contact.distance_to(now.contact)
      expect covered > 0.01 and covered.is_near(turn.abs() * machine.wheel_radius, 1e-4)
      expect now.dot.distance_to(now.hub).is_near(machine.wheel_radius, 1e-6)
      before = now
    }
  }
}

fn angle_to_contact(pose: Pose) -> F64 {
  (arm, spoke) = (pose.dot - pose.hub, pose.contact - pose.hub)
  arm.cross(spoke).atan2(arm.dot(spoke))
}
