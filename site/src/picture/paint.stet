// Small helpers for drawing on a canvas.
import browser
import math { tau }
import ../space { Point }

pub type Pen = CanvasRenderingContext2D

// The color that's a share of the way from one 0xRRGGBB to another.
pub fn blend(from: Int, to: Int, share: F64) -> Text {
  channels = [16, 8, 0].map(shift => {
    (F64((from >> shift) & 255) * (1.0 - share) + F64((to >> shift) & 255) * share).to_fixed(0)
  })

  "rgb({channels.join(" ")})"
}

// A number from 0 to 1 that looks random, but is the same in every frame.
pub fn scatter(index: Int, salt: Int) -> F64 {
  ((F64(index) * 12.9898 + F64(salt) * 78.233).sin() * 43758.5453).floor_mod(1.0)
}

// Points that are given as offsets from one place.
pub fn around(origin: Point, offsets: [(F64, F64)]) -> List<Point> {
  offsets.map(((x, y)) => origin + Point { x, y })
}

pub fn trace_path(pen: Pen, points: [Point]) {
  for i, point in points {
    if i == 0 { pen.move_to(point.x, point.y) } else { pen.line_to(point.x, point.y) }
  }
}

pub fn polygon(pen: Pen, points: [Point], color: Str) {
  pen.begin_path()
  trace_path(pen, points)
  fill(pen, color)
}

pub fn line(pen: Pen, points: [Point], color: Str, width: F64) {
  pen.begin_path()
  trace_path(pen, points)
  stroke(pen, color, width)
}

pub fn oval(pen: Pen, center: Point, across: F64, down: F64, color: Str) {
  pen.begin_path()
  pen.ellipse(center.x, center.y, across, down, 0, 0, tau)
  fill(pen, color)
}

pub fn disc(pen: Pen, center: Point, radius: F64, color: Str) {
  oval(pen, center, radius, radius, color)
}

// A soft light. Its color is given as in "255 200 120".
pub fn glow(pen: Pen, center: Point, radius: F64, channels: Str, strength: F64) {
  light = pen.create_radial_gradient(center.x, center.y, 0, center.x, center.y, radius)
  light.add_color_stop(0, "rgb({channels} / {strength})")
  light.add_color_stop(0.35, "rgb({channels} / {strength * 0.35})")
  light.add_color_stop(1, "rgb({channels} / 0)")
  pen.fill_style = light
  pen.fill_rect(center.x - radius, center.y - radius, radius * 2.0, radius * 2.0)
}

// Sets the fill to colors that run down from one height to another.
pub fn use_gradient(pen: Pen, top: F64, bottom: F64, stops: [(F64, Text)]) {
  gradient = pen.create_linear_gradient(0, top, 0, bottom)
  for (share, color) in stops { gradient.add_color_stop(share, color) }
  pen.fill_style = gradient
}

pub fn fill(pen: Pen, color: Str) {
  pen.fill_style = color
  pen.fill()
}

pub fn stroke(pen: Pen, color: Str, width: F64) {
  pen.stroke_style = color
  pen.line_width = width
  pen.line_cap = :round
  pen.line_join = :round
  pen.stroke()
}
