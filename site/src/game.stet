// The page's state, and the only code that changes it.
import ./evening { Evening }
import ./week { Day }

const longest_step = 0.02

pub var evening = Evening(Day.monday.plan())

// A long frame is cut into short steps, so that fish behave alike on a slow screen and a fast one.
pub fn advance(seconds: F64) {
  steps = (seconds / longest_step).ceil().to_int_clamped()
  for _ in 0..steps { @evening.step(seconds / F64(steps)) }
}
