test "strength sets the distance, and direction turns it to the right" {
  expect Aim { strength: 0 }.target() == Point { y: 4.0 }
  target = Aim { direction: 30, strength: 100 }.target()
  expect target.x.is_near(6.0, 0.001) and target.y.is_near(10.392, 0.001)
}

test "every throw lands as far out as its strength says, and at its bearing" {
  for direction in -45..=45 {
    for strength in 0..=100 {
      target = Aim { direction, strength }.target()
      expect target.x.hypot(target.y).is_near(4.0 + 0.08 * F64(strength), 1e-9)
      expect (target.x / target.y).atan().to_degrees().is_near(F64(direction), 1e-9)
    }
  }
}

test "pointing at where a throw lands gives that throw" (aim: Aim) {
  expect Aim { spin: aim.spin }.toward(aim.target()) == aim
}

test "a place that's out of reach gets the nearest throw" {
  expect Aim {}.toward(Point { x: -40.0, y: 1.0 }) == Aim { direction: -45, strength: 100 }
  expect Aim {}.toward(Point {}) == Aim { direction: 0, strength: 0 }
}

test "too little spin leaves the net shut, and too much snaps it back" {
  expect Aim { spin: 0 }.landing_radius() == 0.25
  expect Aim { spin: 32 }.landing_radius().is_near(1.325, 0.001)
  expect Aim { spin: 64 }.landing_radius().is_near(2.4, 0.001)
  expect Aim { spin: 96 }.landing_radius().is_near(1.6475, 0.001)
  expect Aim { spin: 96 }.opening() == :overspun
}

test "every distance has a spin that opens the net fully" (strength: Percent) {
  expect List.filled_by(101, spin => Aim { strength, spin }.opening()).has(:full)
}

test "the ring turns gold only for a net that lands at least nine tenths open" {
  for strength in 0..=100 {
    for spin in 0..=100 {
      aim = Aim { strength, spin }
      if aim.opening() == :full { expect aim.landing_radius() >= 2.18 }
      if aim.landing_radius() >= 2.2 { expect aim.opening() == :full }
    }
  }
}
