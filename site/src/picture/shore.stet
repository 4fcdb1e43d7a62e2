// The sky and the far shore. Dusk runs from 0, before the first throw, to 1 after the last.
import browser
import ../space { Point, mix }
import ./camera { shoreline, width }
import ./paint { Pen, around, blend, scatter }

pub const sun_x = 1010.0

pub fn draw(pen: Pen, seconds: F64, dusk: F64) {
  sky(pen, dusk)
  clouds(pen, seconds, dusk)
  hills(pen, 92.0, 1.0, blend(0xb9808c, 0x4a3d68, dusk))
  hills(pen, 54.0, 4.0, blend(0x6f5a78, 0x272745, dusk))
  village(pen, dusk)
  lighthouse(pen, seconds, dusk)
  gulls(pen, seconds)
}

fn sky(pen: Pen, dusk: F64) {
  paint.use_gradient(pen, 0.0, shoreline, [
    (0.0, blend(0x6c8fb5, 0x171d42, dusk)),
    (0.55, blend(0xf2b394, 0x68477a, dusk)),
    (1.0, blend(0xffdc96, 0xe8785a, dusk)),
  ])
  pen.fill_rect(0, 0, width, shoreline + 1.0)
  for star in 0..60 {
    place = Point { x: scatter(star, 1) * width, y: scatter(star, 2) * 100.0 }
    paint.disc(pen, place, 0.5 + scatter(star, 3), "rgb(255 255 255 / {max(0.0, dusk - 0.45)})")
  }

  sun = Point { x: sun_x, y: mix(112.0, shoreline + 22.0, dusk) }
  paint.glow(pen, sun, 300.0, "255 214 140", 0.85 - dusk * 0.35)
  paint.disc(pen, sun, 30.0, blend(0xfff8dc, 0xffa85c, dusk))
}

fn clouds(pen: Pen, seconds: F64, dusk: F64) {
  color = blend(0xffe6cf, 0xc9728a, dusk)
  pen.global_alpha = 0.3
  for cloud in 0..9 {
    x = (scatter(cloud, 4) * 2000.0 + seconds * (1.5 + scatter(cloud, 5) * 2.0)).floor_mod(2000.0)
    y = 26.0 + scatter(cloud, 6) * 100.0
    for wisp in 0..3 {
      place = Point { x: x - 190.0 + scatter(cloud, wisp) * 70.0, y: y + F64(wisp) * 5.0 }
      paint.oval(pen, place, 55.0 + F64(wisp) * 28.0, 5.5, color)
    }
  }

  pen.global_alpha = 1
}

// The land dips to the water where the sun goes down.
fn hills(pen: Pen, tallest: F64, phase: F64, color: Str) {
  var ridge = List.filled_by(85, i => {
    x = F64(i) * 20.0
    rise = min(1.0, max(0.0, (x - sun_x).abs() - 70.0) / 330.0).pow(0.8)
    bumps = 0.75 + 0.18 * (x / 130.0 + phase).sin() + 0.07 * (x / 47.0 + phase * 2.0).sin()
    Point { x, y: shoreline + 1.0 - tallest * rise * bumps }
  })

  ridge.extend([Point { x: width, y: shoreline + 1.0 }, Point { y: shoreline + 1.0 }])
  paint.polygon(pen, ridge, color)
}

fn village(pen: Pen, dusk: F64) {
  (wall, roof) = (blend(0xf0d2bd, 0x655a7a, dusk), blend(0xa5524a, 0x3a2840, dusk))
  for house in 0..26 {
    x = 400.0 + scatter(house, 7) * (200.0 + F64(house) * 6.0)
    y = shoreline - 30.0 + F64(house) * 0.8
    pen.fill_style = wall
    pen.fill_rect(x, y, 15, 10)
    paint.polygon(pen, around(Point { x, y }, [(-2.0, 0.0), (7.5, -6.0), (17.0, 0.0)]), roof)
    pen.fill_style = if scatter(house, 8) < dusk + 0.1 { "#ffd872" } else { "#5b4a63" }
    pen.fill_rect(x + 4.0, y + 3.0, 3, 4)
  }
}

fn lighthouse(pen: Pen, seconds: F64, dusk: F64) {
  lamp = Point { x: 1165.0, y: shoreline - 58.0 }
  tower = around(lamp, [(-4.0, 3.0), (4.0, 3.0), (7.0, 50.0), (-7.0, 50.0)])
  paint.polygon(pen, tower, blend(0xf7e2cf, 0x7a6d8a, dusk))
  pen.fill_style = blend(0xa5524a, 0x3a2840, dusk)
  pen.fill_rect(lamp.x - 5.5, lamp.y + 20.0, 11, 9)
  pen.fill_rect(lamp.x - 5.0, lamp.y - 7.0, 10, 4)
  paint.disc(pen, lamp, 3.5, "#fff2bd")
  paint.glow(pen, lamp, 46.0, "255 236 170", dusk * (0.6 + 0.4 * (seconds * 1.5).sin()))
}

fn gulls(pen: Pen, seconds: F64) {
  for gull in 0..4 {
    x = (620.0 + scatter(gull, 9) * 240.0 + seconds * 11.0).floor_mod(width)
    body = Point { x, y: 60.0 + scatter(gull, 10) * 60.0 }
    lift = -3.0 - 3.0 * (seconds * 4.0 + F64(gull) * 2.0).sin()
    wings = around(body, [(-8.0, lift), (0.0, 0.0), (8.0, lift)])
    paint.line(pen, wings, "rgb(60 48 76 / 0.7)", 1.5)
  }
}
