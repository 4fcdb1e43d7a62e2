fn spin_after(seconds: F64) -> Percent? {
  Windup { pointer: 1, pressed_at: 0.0, spin_before: 45, seconds }.spin()
}

expect spin_after(0.2) is none
expect spin_after(1.25) == 50 and spin_after(2.25) == 100
expect spin_after(2.75) == 75 and spin_after(4.75) == 25

// A page test can't make a frame late, since every wait ends with one.
test "a click of 120 ms only aims, though a late frame has counted a quarter of a second" {
  windup = Windup { pointer: 1, spin_before: 45, pressed_at: 5000.0, seconds: 0.25 }
  expect not windup.is_throw(5120.0)
}
