// The page's state, and the only code that changes it.
import ./aim { Aim }
import ./evening { Evening }
import ./net { Mesh }
import ./week { Day }

const longest_step = 0.02

pub var evening = Evening(Day.monday.plan())
pub var aim = Aim {}
pub var mesh = Mesh.medium

pub fn nudge(direction: Int = 0, strength: Int = 0, spin: Int = 0) {
  @aim = @aim.nudged(direction: direction, strength: strength, spin: spin)
}

pub fn choose_mesh(chosen: Mesh) { @mesh = chosen }

// A long frame is cut into short steps, so that fish behave alike on a slow screen and a fast one.
pub fn advance(seconds: F64) {
  steps = (seconds / longest_step).ceil().to_int_clamped()
  for _ in 0..steps { @evening.step(seconds / F64(steps)) }
}
