fn spin_after(seconds: F64) -> Percent? {
  Windup { pointer: 1, pressed_at: 0.0, spin_before: 45, seconds }.spin()
}

expect spin_after(0.2) is none
expect spin_after(1.25) == 50 and spin_after(2.25) == 100
expect spin_after(2.75) == 75 and spin_after(4.75) == 25

// A page test can't make a frame late, since every wait ends with one.
test "a click of 120 ms only aims, though a late frame has counted a quarter of a second" {
  windup = Windup { pointer: 1, spin_before: 45, pressed_at: 5000.0, seconds: 0.25 }
  expect not windup.is_throw(5120.0)
}

// Whether a finger that's held for a second throws, while the hand still counts an earlier one.
fn second_touch_throws(is_alone_on_screen: Bool) -> Bool {
  var hand = Hand()
  (water, spot) = (Point { y: 8.0 }, Point {})
  hand.press(1, water, 0.0, Finger { spot, is_alone_on_screen: true }, true)
  hand.press(2, water, 500.0, Finger { spot, is_alone_on_screen }, true)
  hand.wind_up(1.0)
  hand.let_go(2, true, 1500.0)
}

test "a finger makes a pinch with an earlier one, unless the browser says that that one has gone" {
  expect not second_touch_throws(false) and second_touch_throws(true)
}
