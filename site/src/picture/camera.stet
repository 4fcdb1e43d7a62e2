// Turns places in the cove into places in the picture, and back. The eye is high behind the pier.
import math { tau }
import ../space { Point }

pub const width = 1680.0
pub const height = 780.0
pub const shoreline = 205.0

const focal_length = 960.0
const eye_height = 10.5
const eye_setback = 12.0
const vanishing_y = -150.0

// Water makes things look shallower than they are.
const refraction = 0.3

pub fn pixels_per_meter(place: Point) -> F64 { focal_length / (place.y + eye_setback) }

pub fn project(place: Point, altitude: F64 = 0.0) -> Point {
  scale = pixels_per_meter(place)
  apparent = if altitude < 0.0 { altitude * refraction } else { altitude }
  Point { x: width / 2.0 + place.x * scale, y: vanishing_y + (eye_height - apparent) * scale }
}

// The place on the water that's under a pointer. The picture covers its box, as CSS's
// `object-fit: cover` has it, so a box of another shape crops it evenly.
pub fn water_under(pointer: Point, box: Point) -> Point {
  zoom = max(box.x / width, box.y / height)
  from_middle = (pointer - box / 2.0) / zoom
  scale = (max(shoreline, height / 2.0 + from_middle.y) - vanishing_y) / eye_height
  Point { x: from_middle.x / scale, y: focal_length / scale - eye_setback }
}

// A level circle, as a closed path in the picture.
pub fn ring(center: Point, radius: F64, altitude: F64) -> List<Point> {
  List.filled_by(
    49,
    i => project(center + Point.at_angle(F64(i) / 48.0 * tau) * radius, altitude: altitude),
  )
}
