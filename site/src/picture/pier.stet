// The pier and what stands on it. Everything is placed in pixels from the fisher's feet.
import browser
import ../fish { Fish }
import ../space { Point }
import ./camera { project }
import ./coats { coat_of }
import ./paint { Pen, around, blend, scatter }

const deck_height = 0.35
const half_width = 1.05
const plank_width = 0.24

fn feet() -> Point { project(Point {}, altitude: deck_height) }

// Where the throwing hand is, from -1 when it's drawn back to 1 when it's flung out.
pub fn hand(swing: F64) -> Point {
  feet() + Point { x: 14.0, y: -88.0 } + Point.at_angle(-0.1 - swing * 1.05) * 36.0
}

pub fn draw(pen: Pen, dusk: F64, swing: F64, kept: [Fish]) {
  deck(pen, dusk)
  basket(pen, feet() + Point { x: -50.0, y: 34.0 }, kept)
  cat(pen, feet() + Point { x: 52.0, y: 62.0 })
  fisher(pen, dusk, swing)
  lantern(pen, feet() + Point { x: -80.0, y: -26.0 }, dusk)
}

fn deck(pen: Pen, dusk: F64) {
  paint.polygon(pen, boards(0.7, -2.0, half_width + 0.18, -0.6), "rgb(8 44 54 / 0.3)")
  for x in [-80.0, 80.0] {
    paint.line(pen, around(feet(), [(x, -40.0), (x, 4.0)]), "#4a3328", 13.0)
  }

  paint.polygon(pen, boards(0.5, -2.0, half_width - 0.04, deck_height), "#33231d")
  for plank in 0..10 {
    far = 0.5 - F64(plank) * plank_width
    corners =
      boards(far, far - plank_width + 0.03, half_width + scatter(plank, 80) * 0.05, deck_height)
    paint.polygon(pen, corners, blend(0xb98a5e, 0x4e3a34, dusk * 0.65 + scatter(plank, 81) * 0.3))
  }
}

fn boards(far: F64, near: F64, reach: F64, altitude: F64) -> List<Point> {
  corners = around(Point {}, [(-reach, far), (reach, far), (reach, near), (-reach, near)])
  corners.map(corner => project(corner, altitude: altitude))
}

// A tail sticks out for each fish that's been kept.
fn basket(pen: Pen, rim: Point, kept: [Fish]) {
  paint.oval(pen, rim, 22.0, 10.0, "#4a2f1b")
  for i, fish in kept {
    x = -15.0 + 30.0 * (F64(i) + 0.5) / F64(kept.size)
    tail = [(-4.0, 16.0), (-1.0, -4.0), (-6.0, -13.0), (6.0, -13.0), (1.0, -4.0), (4.0, 16.0)]
    paint.polygon(
      pen,
      around(rim + Point { x, y: -4.0 - 8.0 * scatter(i, 82) }, tail),
      coat_of(fish.kind).flank,
    )
  }

  side = [(-23.0, 0.0), (-12.0, 6.0), (12.0, 6.0), (23.0, 0.0), (17.0, 28.0), (-17.0, 28.0)]
  paint.polygon(pen, around(rim, side), "#d2a45c")
  for y in [11.0, 17.0, 23.0] {
    paint.line(pen, around(rim, [(-17.0, y), (17.0, y)]), "#976c33", 1.5)
  }
}

fn cat(pen: Pen, seat: Point) {
  fur = "#2b2530"
  ears = [(-9.0, -34.0), (-9.0, -48.0), (0.0, -39.0), (9.0, -48.0), (9.0, -34.0)]
  paint.oval(pen, seat - Point { y: 13.0 }, 13.0, 17.0, fur)
  paint.disc(pen, seat - Point { y: 33.0 }, 9.5, fur)
  paint.polygon(pen, around(seat, ears), fur)
  paint.line(pen, around(seat, [(0.0, 1.0), (-10.0, 7.0), (-20.0, 6.0), (-25.0, -1.0)]), fur, 5.0)
}

fn fisher(pen: Pen, dusk: F64, swing: F64) {
  shirt = blend(0xd9583f, 0x96382f, dusk)
  skin = blend(0xc98d62, 0x8f6048, dusk)
  neck = feet() + Point { x: -swing * 4.0, y: -96.0 }
  paint.oval(pen, feet() + Point { y: 4.0 }, 26.0, 8.0, "rgb(20 12 10 / 0.3)")
  legs = [(-12.0, -2.0), (-7.0, -50.0), (7.0, -50.0), (13.0, -2.0)]
  paint.line(pen, around(feet(), legs), "#27384f", 14.0)
  paint.line(pen, around(neck, [(-14.0, 9.0), (-28.0, 28.0), (-17.0, 40.0)]), shirt, 10.0)
  paint.line(pen, [neck + Point { x: 13.0, y: 9.0 }, hand(swing)], shirt, 10.0)
  paint.disc(pen, hand(swing), 6.0, skin)
  paint.line(pen, [neck + Point { y: 17.0 }, feet() - Point { y: 60.0 }], shirt, 33.0)
  paint.disc(pen, neck - Point { y: 8.0 }, 10.5, skin)
  paint.oval(pen, neck - Point { y: 13.0 }, 26.0, 11.0, blend(0xf0cd82, 0xb08f58, dusk))
  paint.oval(pen, neck - Point { y: 16.0 }, 12.5, 7.5, "#7a4a32")
  paint.oval(pen, neck - Point { y: 20.0 }, 12.0, 8.0, blend(0xfbe0a0, 0xc2a066, dusk))
}

fn lantern(pen: Pen, foot: Point, dusk: F64) {
  pole = around(foot, [(0.0, 0.0), (0.0, -92.0), (-20.0, -92.0), (-20.0, -84.0)])
  flame = foot + Point { x: -20.0, y: -73.0 }
  paint.line(pen, pole, "#3a2820", 4.0)
  paint.glow(pen, flame, 50.0 + dusk * 130.0, "255 200 110", 0.3 + dusk * 0.35)
  paint.oval(pen, flame, 6.5, 9.0, "#ffe6a0")
  paint.polygon(pen, around(flame, [(-9.0, -6.0), (0.0, -14.0), (9.0, -6.0)]), "#3a2820")
}
