// What the net does to the water and the sand.
import math { tau }
import ../net { Net }
import ../space { Point }
import ./camera { pixels_per_meter, project, ring }
import ./netting { weight_count }
import ./paint { Pen, scatter }

const ripple_seconds = 1.1
const gravity = 9.8

pub fn draw_shadow(pen: Pen, net: Net) {
  paint.polygon(pen, ring(net.center, net.radius, 0.0), "rgb(4 26 42 / 0.26)")
}

// The age is the time since the net met the water.
pub fn draw(pen: Pen, net: Net, age: F64) {
  if not (0.0 <= age < ripple_seconds) { return }
  radius = net.aim.landing_radius()
  foam = "rgb(255 255 255 / {0.8 * (1.0 - age / ripple_seconds)})"
  for (speed, width) in [(1.5, 1.2), (0.8, 2.0), (0.1, 5.0)] {
    paint.line(pen, ring(net.center, radius + age * speed, 0.0), foam, width)
  }

  for drop in 0..weight_count * 3 {
    altitude = (1.4 + scatter(drop, 90) * 2.6) * age - gravity / 2.0 * age * age
    outward = Point.at_angle(F64(drop) / F64(weight_count) * tau)
    place = net.center + outward * (radius + age * scatter(drop, 91))
    if altitude > 0.0 {
      paint.disc(pen, project(place, altitude: altitude), 2.0, foam)
    }
  }
}

// Each weight kicks up a puff of sand, which has settled once the share reaches 1.
pub fn draw_sand(pen: Pen, net: Net, share: F64) {
  size = pixels_per_meter(net.center) * (0.1 + share * 0.3)
  for puff in ring(net.center, net.radius, net.height) {
    paint.oval(pen, puff, size, size * 0.6, "rgb(226 214 168 / {0.22 * (1.0 - share).powi(2)})")
  }
}
