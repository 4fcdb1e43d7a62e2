// The three things that the player sets for a throw, and what they add up to.
import ./space { Point, mix }

const shortest_throw = 4.0
const longest_throw = 12.0

// These are the net's radius in the hand, and with its cords pulled tight, in meters.
pub const bundled_radius = 0.25
pub const full_radius = 2.4

pub type Degrees = Int where -45 <= it <= 45
pub type Percent = Int where 0 <= it <= 100

// A direction of 0 is straight out from the pier, and a positive one is to the right.
pub data Aim { direction: Degrees = 0, strength: Percent = 50, spin: Percent = 45 }

pub fn Aim.distance(self) -> F64 {
  claim (result - (4.0 + 0.08 * F64(@strength))).abs() <= 1e-9

  mix(shortest_throw, longest_throw, F64(@strength) / 100.0)
}

pub fn Aim.target(self) -> Point {
  angle = F64(@direction).to_radians()
  Point { x: angle.sin(), y: angle.cos() } * @distance()
}

// The aim that lands as near to a place as a throw can.
pub fn Aim.toward(self, place: Point) -> Aim {
  reach = (place.length() - shortest_throw) / (longest_throw - shortest_throw)
  Aim {
    direction: place.x.atan2(place.y).to_degrees().round().to_int_clamped(-45, 45),
    strength: (reach * 100.0).round().to_int_clamped(0, 100),
    spin: @spin,
  }
}

pub fn Aim.nudged(self, direction: Int = 0, strength: Int = 0, spin: Int = 0) -> Aim {
  Aim {
    direction: (@direction + direction).clamp(-45, 45),
    strength: (@strength + strength).clamp(0, 100),
    spin: (@spin + spin).clamp(0, 100),
  }
}

pub fn Aim.flight_seconds(self) -> F64 { mix(0.9, 1.6, F64(@strength) / 100.0) }

// How far the spin has flung the weights, where 1 is as far as their cords allow.
fn Aim.flare_after(self, seconds: F64) -> F64 { F64(@spin) / 100.0 * 1.25 * seconds }

// The weights fly outward until their cords snap tight, and then they rebound. So a short throw
// needs more spin than a long one.
pub fn Aim.radius_after(self, seconds: F64) -> F64 {
  flare = @flare_after(seconds)
  openness = if flare <= 1.0 { flare } else { 1.0 - (flare - 1.0) * 0.7 }
  mix(bundled_radius, full_radius, openness)
}

pub fn Aim.landing_radius(self) -> F64 {
  // No spin turns the net inside out, or stretches it beyond its cords.
  claim bundled_radius - 1e-9 <= result <= full_radius + 1e-9

  @radius_after(@flight_seconds())
}

pub table Opening | label: Str {
  bunched         | "bunched up"
  partial         | "partly open"
  full            | "a full circle"
  overspun        | "overspun"
}

pub fn Aim.opening(self) -> Opening {
  flare = @flare_after(@flight_seconds())
  if flare < 0.5 { return :bunched }
  if flare < 0.9 { return :partial }
  if flare <= 1.14 { :full } else { :overspun }
}
