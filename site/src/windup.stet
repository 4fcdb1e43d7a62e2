// A press on the water, which winds up the spin for as long as it's held.
import ./aim { Percent }

// A press that's shorter than this only aims, so a stray click doesn't cost a throw.
const tap_seconds = 0.25
const seconds_to_full_spin = 2.0

pub data Windup { pointer: Int, spin_before: Percent, seconds: F64 = 0.0 }

// The spin rises to its most and falls again, over and over. It's none while the press is a tap.
pub fn Windup.spin(self) -> Percent? {
  if @seconds < tap_seconds { return none }
  swing = ((@seconds - tap_seconds) / seconds_to_full_spin).floor_mod(2.0)
  (100.0 * min(swing, 2.0 - swing)).round().to_int_clamped(0, 100)
}
