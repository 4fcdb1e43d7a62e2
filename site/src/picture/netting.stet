// The net as it's seen from the pier: in the hand, in the air, sinking and being hauled.
import browser
import math { tau }
import ../net { Net }
import ../space { Point, ease, mix }
import ./camera { pixels_per_meter, project }
import ./paint { Pen }

pub const weight_count = 36

// The horn is the middle of the net, where the hand line is tied. `turn` is how far the net has
// spun, and `flutter` is how far its rim is from a true circle.
pub data Shape {
  center: Point,
  radius: F64,
  height: F64,
  horn: Point,
  horn_height: F64,
  turn: F64,
  flutter: F64 = 0.0,
}

// Once it's in the water, the rim that's drawn is exactly the ring that catches fish.
pub fn Shape.of(net: Net) -> Shape {
  flown = min(1.0, net.seconds / net.aim.flight_seconds())
  Shape {
    center: net.center,
    radius: net.radius,
    height: net.height,
    horn: net.center,
    horn_height: net.roof_at(0.0),
    turn: flown * F64(net.aim.spin) * 0.06,
    flutter: 0.3 * (1.0 - flown),
  }
}

// The line purses the weights together on the bottom, and then drags the bag to the pier.
pub fn Shape.hauled(self, share: F64) -> Shape {
  landing = Point { x: 0.7, y: 0.8 }
  Shape {
    ..self,
    center: @center + (landing - @center) * ease(share * 1.2 - 0.2),
    radius: mix(@radius, min(@radius, 0.65), ease(share * 2.5)),
    height: mix(@height, 0.0, ease(share * 2.5 - 1.5)),
    horn: @horn + (landing - @horn) * ease(share * 1.1),
    horn_height: mix(@horn_height, 1.0, ease(share * 2.0 - 1.0)),
  }
}

pub fn Shape.horn_in_picture(self) -> Point { project(@horn, altitude: @horn_height) }

// A point of the mesh, at a share of the way from the horn to the rim.
fn Shape.knot(self, angle: F64, share: F64) -> Point {
  reach = @radius * share * (1.0 + @flutter * share * (angle * 3.0).sin())
  place = @horn + (@center - @horn) * (share * share) + Point.at_angle(angle + @turn) * reach
  project(place, altitude: mix(@horn_height, @height, share * share))
}

pub fn draw(pen: Pen, shape: Shape) {
  angles = List.filled_by(weight_count + 1, i => F64(i) / F64(weight_count) * tau)
  rim = angles.map(angle => shape.knot(angle, 1.0))
  paint.polygon(pen, rim, "rgb(255 250 235 / 0.1)")
  paint.stroke(pen, "rgb(255 244 214 / 0.9)", 1.6)

  // Two sets of strands wind opposite ways, and cross to make the diamonds.
  for angle in angles[1..] {
    for twist in [-0.9, 0.9] {
      strand = List.filled_by(8, i => shape.knot(angle + twist * F64(7 - i) / 7.0, F64(i) / 7.0))
      paint.line(pen, strand, "rgb(255 250 235 / 0.42)", 0.8)
    }
  }

  size = pixels_per_meter(shape.center) * 0.055
  for weight in rim {
    paint.disc(pen, weight, size, "#29323d")
    paint.stroke(pen, "#ffe2ad", 0.8)
  }
}

pub fn draw_line(pen: Pen, hand: Point, horn: Point, slack: F64) {
  middle = (hand + horn) / 2.0 + Point { x: slack, y: slack }
  pen.begin_path()
  pen.move_to(hand.x, hand.y)
  pen.quadratic_curve_to(middle.x, middle.y, horn.x, horn.y)
  paint.stroke(pen, "#f3d9a4", 1.6)
}

pub fn draw_in_hand(pen: Pen, hand: Point, sway: F64) {
  for strand in 0..16 {
    around = Point.at_angle(F64(strand) / 16.0 * tau)
    weight = hand + Point { x: sway + around.x * 15.0, y: 64.0 + around.y * 6.0 }
    paint.line(pen, [hand, weight], "rgb(255 250 235 / 0.6)", 1.3)
    paint.disc(pen, weight, 2.8, "#29323d")
  }
}
