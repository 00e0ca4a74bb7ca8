fn is_at(place: Vector, x: F64, y: F64) -> Bool { place.distance_to(Vector { x, y }) < 1e-6 }

test "a dot on a tire draws the textbook's cycloid" {
  radius = 800.0 / (2.0 * tau)
  for step, dot in Machine(Arrangement { track: :road(2), reach: 4 }).path() {
    t = tau * F64(step) / 720.0
    expect is_at(dot, radius * (t + t.sin()) - 400.0, -radius * t.cos())
  }
}

test "a wheel in a ring twice its size draws a diameter" {
  machine = Machine(Arrangement { track: :ring(Ratio { track: 2, wheel: 1 }), reach: 4 })
  for step, dot in machine.path() {
    expect is_at(dot, 295.0 * (tau * F64(step) / 1440.0).sin(), 0.0)
  }
}

test "a coin on its twin, and a hoop on a peg half its size, both draw a cardioid" {
  coin = Arrangement { track: :wheel(Ratio { track: 1, wheel: 1 }), reach: 4 }
  hoop = Arrangement { track: :peg(Ratio { track: 1, wheel: 2 }), reach: 4 }
  radius = 295.0 / 3.0
  for (arrangement, up) in [(coin, 1.0), (hoop, -1.0)] {
    for dot in Machine(arrangement).path() {
      // Seen from its sharp point, a cardioid is r = 2a(1 + cos θ).
      ray = dot - Vector { y: up * radius }
      expect ray.dot(ray).is_near(2.0 * radius * (ray.length() - up * ray.y), 1e-6)
    }
  }
}

test "the part of the wheel that touches the track is standing still" (arrangement: Arrangement) {
  machine = Machine(arrangement)
  for step in 0..arrangement.track.last_step() by 7 {
    (now, next) = (machine.pose_at(step), machine.pose_at(step + 1))
    spoke = now.contact - now.hub
    expect spoke.length().is_near(machine.wheel_radius, 1e-6)

    turned = spoke.x.atan2(-spoke.y) + next.spin - now.spin
    slip = now.contact.distance_to(next.hub + clock_hand(turned) * machine.wheel_radius)
    expect slip < 0.01 * now.contact.distance_to(next.contact)
  }
}

test "a wheel crosses the hills without sinking into them" {
  machine = Machine(Arrangement { track: :hills(each(2, 3, 4), each(1, 2, 3)), reach: 0 })
  ground = List.filled_by(240, i => machine.ground_at(5.0 * F64(i) - 150.0).place)
  hubs = machine.path()
  expect hubs[0].x.is_near(-400.0, 1e-6) and hubs[hubs.size - 1].x.is_near(400.0, 1e-6)
  for step in 0..hubs.size by 10 {
    expect ground.all(place => place.distance_to(hubs[step]) > machine.wheel_radius - 1e-6)
  }
}
