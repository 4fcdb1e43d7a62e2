// Fish as they're seen from the pier.
import browser
import ../space { Point }
import ../swimming { Swimmer }
import ./camera { pixels_per_meter, project }
import ./coats { coat_of }
import ./paint { Pen, around }

// Draws the deepest first, each with its shadow on the sand.
pub fn draw_all(pen: Pen, swimmers: [Swimmer], depth: F64) {
  for swimmer in swimmers {
    enter(pen, swimmer, -depth)
    paint.oval(pen, Point {}, 0.45, coat_of(swimmer.fish.kind).girth, "rgb(4 34 48 / 0.22)")
    pen.restore()
  }

  for swimmer in swimmers.sorted_by(swimmer => swimmer.height) { draw(pen, swimmer) }
}

pub fn draw(pen: Pen, swimmer: Swimmer) {
  coat = coat_of(swimmer.fish.kind)
  sway = swimmer.tail_beat.sin() * 0.07
  enter(pen, swimmer, swimmer.height)
  pen.global_alpha = min(1.0, 1.0 + swimmer.height * 0.13)
  tail = [(0.24, -sway), (-0.04, -0.13), (0.04, 0.0), (-0.04, 0.13)]
  fins = [(0.3, 0.0), (0.08, coat.girth + 0.08), (0.14, 0.0), (0.08, -coat.girth - 0.08)]
  paint.polygon(pen, around(Point { x: -0.5, y: sway * 2.0 }, tail), coat.fin)
  paint.polygon(pen, around(Point {}, fins), coat.fin)

  bulge = coat.girth * 1.3
  pen.begin_path()
  pen.move_to(-0.36, sway * 1.3)
  pen.bezier_curve_to(0, -bulge, 0.4, -bulge, 0.5, 0)
  pen.bezier_curve_to(0.4, bulge, 0, bulge, -0.36, sway * 1.3)

  // A bolting fish rolls, and its pale side flashes.
  paint.fill(pen, if swimmer.fright > 1.0 and sway > 0.03 { coat.belly } else { coat.flank })
  paint.oval(pen, Point { x: 0.1 }, 0.3, coat.girth * 0.36, coat.back)
  pen.restore()
}

// Saves the pen, and sets it so that the fish is one unit long and faces along x. Fish are drawn
// larger than life, or a sardine would be a speck.
fn enter(pen: Pen, swimmer: Swimmer, altitude: F64) {
  middle = project(swimmer.place, altitude: altitude)
  nose = project(swimmer.place + Point.at_angle(swimmer.heading) * 0.1, altitude: altitude)
  size = pixels_per_meter(swimmer.place) * (0.2 + F64(swimmer.fish.length) * 0.016)
  pen.save()
  pen.translate(middle.x, middle.y)
  pen.rotate((nose - middle).angle())
  pen.scale(size, size)
}
