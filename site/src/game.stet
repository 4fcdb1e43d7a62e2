// The page's state, and the only code that changes it.
import ./aim { Aim }
import ./evening { Evening, throws_allowed }
import ./net { Mesh }
import ./space { mix }
import ./week { Day }

const longest_step = 0.02

pub var day = Day.monday
pub var evening = Evening(@day.plan())
pub var aim = Aim {}
pub var mesh = Mesh.medium

// The sun sinks a little with each throw. This follows it smoothly, from 0 to 1.
pub var dusk = 0.0

pub live plan = @day.plan()

// The evening changes with every frame, so the views follow just these parts of it.
pub live ledger = @evening.ledger
pub live can_throw = @evening.can_throw()

pub fn nudge(direction: Int = 0, strength: Int = 0, spin: Int = 0) {
  @aim = @aim.nudged(direction: direction, strength: strength, spin: spin)
}

pub fn choose_mesh(chosen: Mesh) { @mesh = chosen }

pub fn throw() { @evening.throw(@aim, @mesh) }

// A long frame is cut into short steps, so that fish behave alike on a slow screen and a fast one.
pub fn advance(seconds: F64) {
  steps = (seconds / longest_step).ceil().to_int_clamped()
  for _ in 0..steps { @evening.step(seconds / F64(steps)) }
  @evening.gather_net()
  @dusk = mix(@dusk, F64(@evening.throws) / F64(throws_allowed), min(1.0, seconds * 0.7))
}
