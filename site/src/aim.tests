test "strength sets the distance, and direction turns it to the right" {
  expect Aim { strength: 0 }.target() == Point { y: 4.0 }
  target = Aim { direction: 30, strength: 100 }.target()
  expect target.x.is_near(6.0, 0.001) and target.y.is_near(10.392, 0.001)
}

test "pointing at where a throw lands gives that throw" (aim: Aim) {
  expect Aim { spin: aim.spin }.toward(aim.target()) == aim
}

test "a place that's out of reach gets the nearest throw" {
  expect Aim {}.toward(Point { x: -40.0, y: 1.0 }) == Aim { direction: -45, strength: 100 }
  expect Aim {}.toward(Point {}) == Aim { direction: 0, strength: 0 }
}

test "too little spin leaves the net shut, and too much snaps it back" {
  expect Aim { spin: 0 }.landing_radius() == 0.25
  expect Aim { spin: 32 }.landing_radius().is_near(1.325, 0.001)
  expect Aim { spin: 64 }.landing_radius().is_near(2.4, 0.001)
  expect Aim { spin: 96 }.landing_radius().is_near(1.6475, 0.001)
  expect Aim { spin: 96 }.opening() == :overspun
}

test "every distance has a spin that opens the net fully" (strength: Percent) {
  expect List.filled_by(101, spin => Aim { strength, spin }.opening()).has(:full)
}
