// Places in the cove, in meters from the end of the pier.

// Beyond this the water is too shallow to swim in. It's further out than any net reaches.
pub const far_shallows = 15.0

// A point or a velocity as seen from above, where x is to the right and y is out to sea.
pub data Point { x: F64 = 0.0, y: F64 = 0.0 }
pub Point is vector

pub fn Point.length(self) -> F64 { (@x * @x + @y * @y).sqrt() }
pub fn Point.distance_to(self, other: Point) -> F64 { (other - self).length() }
pub fn Point.angle(self) -> F64 { @y.atan2(@x) }
pub fn Point.at_angle(radians: F64) -> Point { Point { x: radians.cos(), y: radians.sin() } }

// The same direction at another length. Zero has no direction, so it's sent out to sea.
pub fn Point.with_length(self, length: F64) -> Point {
  if @length() == 0.0 { Point { y: length } } else { self * (length / @length()) }
}

pub fn Point.limited_to(self, length: F64) -> Point {
  if @length() > length { @with_length(length) } else { self }
}

pub fn mix(from: F64, to: F64, share: F64) -> F64 { from + (to - from) * share }

// Goes from 0 to 1 as the share does, but starts and stops gently.
pub fn ease(share: F64) -> F64 {
  limited = share.clamp(0.0, 1.0)
  limited * limited * (3.0 - 2.0 * limited)
}
