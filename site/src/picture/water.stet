// The water of the cove. The seabed goes under the fish, and the surface over them.
import browser
import ../space { Point, mix }
import ./camera { height, pixels_per_meter, project, shoreline, width }
import ./paint { Pen, blend, scatter }
import ./shore { sun_x }

pub fn draw_seabed(pen: Pen, seconds: F64, dusk: F64, depth: F64) {
  paint.use_gradient(pen, shoreline, height, [
    (0.0, blend(0x1c6478, 0x142f50, dusk)),
    (0.35, blend(0x177885, 0x11465e, dusk)),
    (0.72, blend(0x35998f, 0x1a5a66, dusk)),
    (1.0, blend(0x86b896, 0x386c6c, dusk)),
  ])
  pen.fill_rect(0, shoreline, width, height - shoreline)
  sand_ripples(pen, depth)
  stones(pen, depth)
  for bed in 0..16 { seagrass(pen, bed, seconds, depth) }
}

pub fn draw_surface(pen: Pen, seconds: F64, dusk: F64) {
  paint.use_gradient(pen, shoreline, shoreline + 130.0, [
    (0.0, blend(0xffcf9a, 0xb8626a, dusk)),
    (0.3, "rgb(214 160 150 / {0.4 - dusk * 0.2})"),
    (1.0, "rgb(150 150 170 / 0)"),
  ])
  pen.fill_rect(0, shoreline, width, 130)
  wavelets(pen, seconds)
  glitter(pen, seconds, dusk)
}

fn somewhere(index: Int, salt: Int) -> Point {
  Point {
    x: mix(-13.0, 13.0, scatter(index, salt)),
    y: mix(-0.5, 9.0, scatter(index, salt + 1).pow(1.6)),
  }
}

fn sand_ripples(pen: Pen, depth: F64) {
  for ripple in 0..130 {
    start = somewhere(ripple, 20)
    crest = List.filled_by(9, i => {
      x = start.x + F64(i) * 0.22
      project(Point { x, y: start.y + 0.09 * (x * 3.0 + start.y).sin() }, altitude: -depth)
    })

    paint.line(pen, crest, "rgb(235 240 190 / 0.07)", 3.0)
  }
}

fn stones(pen: Pen, depth: F64) {
  for stone in 0..44 {
    place = somewhere(stone, 30)
    size = pixels_per_meter(place) * mix(0.04, 0.2, scatter(stone, 32).pow(3.0))
    center = project(place, altitude: -depth)
    top = center - Point { y: size * 0.2 }
    paint.oval(pen, center, size, size * 0.6, "rgb(14 62 72 / 0.25)")
    paint.oval(pen, top, size * 0.75, size * 0.38, "rgb(210 225 190 / 0.14)")
  }
}

// The beds lie to either side, so that they don't hide the fish.
fn seagrass(pen: Pen, bed: Int, seconds: F64, depth: F64) {
  side = if bed % 2 == 0 { 1.0 } else { -1.0 }
  out = scatter(bed, 41) * 6.0
  middle = Point { x: side * (2.6 + out * 0.7 + scatter(bed, 40) * 6.5), y: out }
  pen.begin_path()
  for blade in 0..22 {
    place = middle + Point.at_angle(F64(blade) * 2.4) * (0.8 * scatter(blade, bed))
    root = project(place, altitude: -depth)
    tall = pixels_per_meter(place) * mix(0.25, 0.6, scatter(blade, bed + 50))
    sway = tall * (0.25 + 0.22 * (seconds * 0.9 + place.x * 1.5).sin())
    pen.move_to(root.x, root.y)
    pen.quadratic_curve_to(root.x - sway * 0.3, root.y - tall * 0.6, root.x + sway, root.y - tall)
  }

  paint.stroke(pen, "rgb(12 78 66 / 0.4)", 2.6)
}

fn wavelets(pen: Pen, seconds: F64) {
  for wave in 0..150 {
    nearness = scatter(wave, 60).pow(2.0)
    swell = (seconds * 0.7 + F64(wave)).sin()
    x = scatter(wave, 61) * width + (seconds * 0.3 + F64(wave)).cos() * 12.0
    y = mix(shoreline + 4.0, height, nearness)
    reach = mix(14.0, 46.0, nearness) * (0.6 + 0.4 * swell)
    paint.oval(pen, Point { x, y }, reach, 0.8 + nearness, "rgb(255 238 220 / 0.14)")
  }
}

fn glitter(pen: Pen, seconds: F64, dusk: F64) {
  for spark in 0..90 {
    nearness = scatter(spark, 70).pow(2.2)
    twinkle = 0.5 + 0.5 * (seconds * 2.2 + F64(spark) * 1.9).sin()
    across = (scatter(spark, 71) - 0.5) * mix(60.0, 230.0, nearness)
    place = Point { x: sun_x + across, y: shoreline + 2.0 + nearness * 130.0 }
    strength = twinkle * (1.0 - nearness) * (0.9 - dusk * 0.55)
    paint.oval(pen, place, 5.0 + twinkle * 13.0, 1.1, "rgb(255 240 190 / {strength})")
  }
}
