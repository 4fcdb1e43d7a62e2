// A fish in profile. It's one unit long, has its middle at the origin, and faces along x.
import browser
import ../fish { Kind }
import ../space { Point }
import ./coats { Coat, coat_of }
import ./paint { Pen, around, scatter }

pub fn draw(pen: Pen, kind: Kind) {
  coat = coat_of(kind)
  fins(pen, kind, coat)
  body(pen, coat)
  markings(pen, kind, coat)
  face(pen, coat)
}

fn fins(pen: Pen, kind: Kind, coat: Coat) {
  fork = if kind == :flounder { -0.5 } else { -0.42 }
  tail = [(-0.28, 0.0), (-0.5, -0.12), (fork, 0.0), (-0.5, 0.12)]
  paint.polygon(pen, around(Point {}, tail), coat.fin)
  if kind == :flounder {
    paint.oval(pen, Point { x: 0.06 }, 0.36, coat.girth + 0.03, coat.fin)
    return
  }

  dorsal = [(0.22, 0.04), (0.12, -0.07), (0.0, 0.0), (-0.08, -0.03), (-0.22, coat.girth * 0.7)]
  anal = [(0.0, -0.05), (-0.16, 0.02), (-0.2, -coat.girth * 0.7)]
  paint.polygon(pen, around(Point { y: -coat.girth }, dorsal), coat.fin)
  paint.polygon(pen, around(Point { y: coat.girth }, anal), coat.fin)
}

fn body(pen: Pen, coat: Coat) {
  bulge = coat.girth * 1.3
  pen.begin_path()
  pen.move_to(-0.35, -0.025)
  pen.bezier_curve_to(-0.05, -bulge, 0.36, -bulge, 0.5, 0)
  pen.bezier_curve_to(0.36, bulge, -0.05, bulge, -0.35, 0.025)
  paint.use_gradient(pen, -coat.girth, coat.girth, [
    (0.1, coat.back),
    (0.5, coat.flank),
    (0.9, coat.belly),
  ])
  pen.fill()
}

fn markings(pen: Pen, kind: Kind, coat: Coat) {
  match kind {
    :sardine => for spot in 0..5 {
      paint.disc(pen, Point { x: 0.2 - F64(spot) * 0.08, y: -0.02 }, 0.011, "#1d4763")
    }
    :flounder => for spot in 0..14 {
      offset = Point.at_angle(F64(spot) * 2.4) * (0.05 + 0.13 * scatter(spot, 95))
      paint.disc(pen, Point { x: 0.08 } + offset, 0.017, "#b4521f")
    }
    :bream | :mullet | :bass => for share in [-0.35, -0.05, 0.25] {
      y = coat.girth * share
      paint.line(
        pen,
        [Point { x: 0.26, y }, Point { x: -0.26, y: y * 0.5 }],
        "rgb(40 40 40 / 0.2)",
        0.008,
      )
    }
  }
}

fn face(pen: Pen, coat: Coat) {
  pen.begin_path()
  pen.move_to(0.31, -coat.girth * 0.55)
  pen.quadratic_curve_to(0.24, 0, 0.31, coat.girth * 0.6)
  paint.stroke(pen, "rgb(30 30 30 / 0.35)", 0.01)
  eye = Point { x: 0.39, y: -0.018 }
  paint.disc(pen, eye, 0.025, "#fff6d8")
  paint.disc(pen, eye, 0.016, "#14181c")
}
