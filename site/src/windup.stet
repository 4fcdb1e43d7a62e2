// A press on the water, which winds up the spin for as long as it's held.
import ./aim { Percent }
import ./space { Point }

// A press that's shorter than this only aims, so a stray click doesn't cost a throw.
const tap_seconds = 0.25
const seconds_to_full_spin = 2.0

// A finger that goes further than this while its press is still a tap was meant to scroll.
const swipe_pixels = 30.0

// The press has its event's time, in milliseconds. The seconds are counted from frame to frame.
pub data Windup {
  pointer: Int,
  spin_before: Percent,
  pressed_at: F64,
  seconds: F64 = 0.0,
  // Where in the window a finger came down, in CSS pixels. A mouse or a pen has none.
  touched: Point? = none,
}

// Whether being at this spot in the window at this time calls the press off.
pub fn Windup.is_swipe(self, spot: Point, time: F64) -> Bool {
  // A mouse may move as it likes, and so may a finger that was held first.
  claim if @touched is none or time - @pressed_at >= 250.0 { not result }

  start = @touched else return false
  time - @pressed_at < tap_seconds * 1000.0 and start.distance_to(spot) > swipe_pixels
}

// Whether letting go at this time throws the net.
pub fn Windup.is_throw(self, released_at: F64) -> Bool {
  // A quick click never costs a throw, however many seconds the frames have counted.
  claim if released_at - @pressed_at < 250.0 { not result }

  // A longer press throws once the player has seen the spin start to rise, and not before.
  claim if released_at - @pressed_at >= 250.0 { result == (@spin() is not none) }

  // The first frame began before the press did, and on a busy page that can be long before.
  released_at - @pressed_at >= tap_seconds * 1000.0 and @spin() is not none
}

// The spin rises to its most and falls again, over and over. It's none while the press is a tap.
pub fn Windup.spin(self) -> Percent? {
  if @seconds < tap_seconds { return none }
  swing = ((@seconds - tap_seconds) / seconds_to_full_spin).floor_mod(2.0)
  (100.0 * min(swing, 2.0 - swing)).round().to_int_clamped(0, 100)
}
