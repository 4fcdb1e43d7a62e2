// The marks that show what a throw would do.
import browser
import ../aim { Aim }
import ../net { along_flight, radius_at_depth }
import ./camera { project, ring }
import ./paint { Pen }

// The solid ring is where the weights land, and the dotted one is where they meet the bottom.
pub fn draw(pen: Pen, aim: Aim, depth: F64) {
  color = if aim.opening() == :full { "255 208 112" } else { "255 255 255" }
  for dot in ring(aim.target(), radius_at_depth(aim, depth), -depth) {
    paint.disc(pen, dot, 1.3, "rgb({color} / 0.6)")
  }

  paint.polygon(pen, ring(aim.target(), aim.landing_radius(), 0.0), "rgb({color} / 0.08)")
  paint.stroke(pen, "rgb({color} / 0.9)", 2.2)
  paint.oval(pen, project(aim.target()), 6.0, 4.0, "rgb({color})")
  for step in 2..22 {
    (place, altitude) = along_flight(aim, F64(step) / 22.0)
    paint.disc(pen, project(place, altitude: altitude), 1.8, "rgb({color} / 0.45)")
  }
}
