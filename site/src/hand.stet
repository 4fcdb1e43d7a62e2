// The net in the player's hand: how it's aimed, and what a press on the water does with it.
//
// A press aims, and winds up the spin for as long as it's held. Letting go throws. A touch is
// called off if it's a swipe or a pinch, since the player meant that to scroll or zoom the page.
import ./aim { Aim, Percent }
import ./space { Point }

// A press that's shorter than this only aims, so a stray click doesn't cost a throw.
const tap_seconds = 0.25
const seconds_to_full_spin = 2.0

// A finger that goes further than this while its press is still a tap is swiping.
const swipe_pixels = 30.0

// A finger as it comes down. A spot is a place in the window, in CSS pixels.
pub data Finger { spot: Point, is_alone_on_screen: Bool }

pub type Hand {
  pub readonly aim: Aim = Aim {},
  windup: Windup? = none,
  // Every finger that's on the cove, even one that was called off or came while the net was out.
  fingers: Set<Int> = Set(),
}

pub fn Hand.new() -> Hand { Hand {} }

pub fn Hand.is_pressed(self) -> Bool { @windup is not none }
pub fn Hand.is_winding(self) -> Bool { @windup?.spin() is not none }

pub fn Hand.nudge(edit self, direction: Int, strength: Int, spin: Int) {
  @aim = @aim.nudged(direction: direction, strength: strength, spin: spin)
}

// A mouse or a pen has no finger. The time is that of the press's own event, in milliseconds.
pub fn Hand.press(
  edit self,
  pointer: Int,
  water: Point,
  time: F64,
  finger: Finger?,
  can_throw: Bool,
) {
  if finger is some(touch) {
    // The page never hears of a finger that lifts while it's away.
    if touch.is_alone_on_screen { @fingers = Set() }
    @fingers.add(pointer)

    // Two fingers are a pinch, so the first loses the net and the second doesn't get it.
    if @windup?.touched is not none { @call_off() }
    if @fingers.size > 1 { return }
  }

  if not can_throw or @is_pressed() { return }
  @windup = Windup { pointer, spin_before: @aim.spin, pressed_at: time, touched: finger?.spot }
  @aim = @aim.toward(water)
}

// The path has each spot that the pointer has passed since it last moved, with the time of that.
pub fn Hand.drag(edit self, pointer: Int, water: Point, path: [(Point, F64)]) {
  held = @windup else return
  if held.pointer != pointer { return }
  is_swiped = path.any(((spot, time)) => held.is_swipe(spot, time))
  if is_swiped { @call_off() } else { @aim = @aim.toward(water) }
}

// Returns true if the net is to be thrown.
pub fn Hand.let_go(edit self, pointer: Int, is_over_cove: Bool, time: F64) -> Bool {
  @fingers.swap_remove(pointer)
  held = @windup else return false
  if held.pointer != pointer { return false }
  is_thrown = is_over_cove and held.is_throw(time)
  if is_thrown { @end_windup() } else { @call_off() }
  is_thrown
}

// A throw keeps the spin that its wind-up had reached.
pub fn Hand.end_windup(edit self) { @windup = none }

// Ends any wind-up, and puts the spin back. The aim stays where it had got to.
pub fn Hand.call_off(edit self) {
  if @windup is some(held) { @aim.spin = held.spin_before }
  @windup = none
}

pub fn Hand.wind_up(edit self, seconds: F64) {
  if edit @windup is some(held) { held.seconds += seconds }
  if @windup?.spin() is some(spin) { @aim.spin = spin }
}

// The press that has the net. Its seconds are counted from frame to frame.
data Windup {
  pointer: Int,
  spin_before: Percent,
  pressed_at: F64,
  seconds: F64 = 0.0,
  // The spot where it came down, if it's a finger.
  touched: Point? = none,
}

// Whether being at this spot at this time calls the press off.
fn Windup.is_swipe(self, spot: Point, time: F64) -> Bool {
  // A mouse may move as it likes, and so may a finger that was held first.
  claim if @touched is none or time - @pressed_at >= 250.0 { not result }

  start = @touched else return false
  time - @pressed_at < tap_seconds * 1000.0 and start.distance_to(spot) > swipe_pixels
}

// Whether letting go at this time throws the net.
fn Windup.is_throw(self, released_at: F64) -> Bool {
  // A quick click never costs a throw, however many seconds the frames have counted.
  claim if released_at - @pressed_at < 250.0 { not result }

  // A longer press throws once the player has seen the spin start to rise, and not before.
  claim if released_at - @pressed_at >= 250.0 { result == (@spin() is not none) }

  // The first frame began before the press did, and on a busy page that can be long before.
  released_at - @pressed_at >= tap_seconds * 1000.0 and @spin() is not none
}

// The spin rises to its most and falls again, over and over. It's none while the press is a tap.
fn Windup.spin(self) -> Percent? {
  if @seconds < tap_seconds { return none }
  swing = ((@seconds - tap_seconds) / seconds_to_full_spin).floor_mod(2.0)
  (100.0 * min(swing, 2.0 - swing)).round().to_int_clamped(0, 100)
}
