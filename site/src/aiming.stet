// The throw that's being set up. It carries over from one throw, and one evening, to the next.
import ./hand { Finger, Hand }
import ./net { Mesh }
import ./space { Point }

var hand = Hand()
pub var mesh = Mesh.medium

pub live aim = @hand.aim
pub live is_winding = @hand.is_winding()

pub fn choose_mesh(chosen: Mesh) { @mesh = chosen }

// The rest pass the player's input on to hand.stet, which has the rules.
pub fn nudge(direction: Int = 0, strength: Int = 0, spin: Int = 0) {
  @hand.nudge(direction, strength, spin)
}

pub fn press(pointer: Int, water: Point, time: F64, finger: Finger?, can_throw: Bool) {
  @hand.press(pointer, water, time, finger, can_throw)
}

pub fn drag(pointer: Int, water: Point, path: [(Point, F64)]) {
  if @hand.is_pressed() { @hand.drag(pointer, water, path) }
}

pub fn let_go(pointer: Int, is_over_cove: Bool, time: F64) -> Bool {
  @hand.let_go(pointer, is_over_cove, time)
}

pub fn end_windup() { @hand.end_windup() }
pub fn call_off() { @hand.call_off() }

pub fn wind_up(seconds: F64) {
  if @hand.is_pressed() { @hand.wind_up(seconds) }
}
