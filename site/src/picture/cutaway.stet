// A slice of the water, seen from the side, which shows the gap under the weights.
import browser
import math { pi }
import ../aim { Aim, full_radius }
import ../evening { Evening }
import ../net { Net }
import ../space { Point }
import ../swimming { Swimmer }
import ./from_the_side
import ./paint { Pen, scatter }

pub const width = 640
pub const height = 300

const pixels_per_meter = 92.0
const sand_y = 280.0

// The slice goes through the net, or through the mark while the net is in hand.
pub fn draw(pen: Pen, evening: Evening, aim: Aim) {
  cast = match evening.phase {
    :casting(thrown) | :hauling(thrown, _) => some(copy thrown)
    else => none
  }

  net = cast?.net
  middle = (net?.aim else aim).target()
  radius = if net is some(wet) and wet.stage != :flying { wet.radius } else { full_radius }
  caught = (cast?.caught else []).map(id => evening.swimmers[id])

  // From here on, the origin is on the surface above the middle of the ring.
  pen.set_transform(1, 0, 0, 1, width / 2, sand_y - evening.depth * pixels_per_meter)
  backdrop(pen, evening.depth * pixels_per_meter)
  for swimmer in evening.in_the_water() + caught { draw_fish(pen, swimmer, middle, radius) }
  if net is some(thrown) { draw_net(pen, thrown) }
}

fn backdrop(pen: Pen, bottom: F64) {
  paint.use_gradient(pen, -140.0, 0.0, [(0.0, "#6c7fa8"), (1.0, "#f5bd90")])
  pen.fill_rect(-width / 2, -height, width, height + 1)
  paint.use_gradient(pen, 0.0, bottom, [(0.0, "#2a8f98"), (1.0, "#0f4458")])
  pen.fill_rect(-width / 2, 0, width, height)
  pen.fill_style = "#b3a377"
  pen.fill_rect(-width / 2, bottom, width, height)
  for pebble in 0..40 {
    place = Point {
      x: (scatter(pebble, 96) - 0.5) * F64(width),
      y: bottom + 5.0 + scatter(pebble, 97) * 14.0,
    }

    paint.oval(pen, place, 4.0, 1.8, "#8f825c")
  }
}

// A fish in front of the ring or behind it is faint, so that it doesn't look trapped.
fn draw_fish(pen: Pen, swimmer: Swimmer, middle: Point, radius: F64) {
  offset = swimmer.place - middle
  outside = offset.length() - radius
  if outside > 2.0 { return }
  size = (0.12 + F64(swimmer.fish.length) * 0.014) * pixels_per_meter
  pen.save()
  pen.global_alpha = if outside < 0.0 { 1.0 } else { 0.4 - outside * 0.2 }
  pen.translate(offset.x * pixels_per_meter, -swimmer.height * pixels_per_meter)
  pen.scale(size.copysign(swimmer.heading.cos()), size)
  pen.rotate(swimmer.fright * 0.12 + swimmer.tail_beat.sin() * 0.04)
  from_the_side.draw(pen, swimmer.fish.kind)
  pen.restore()
}

fn draw_net(pen: Pen, net: Net) {
  for strand in 0..=16 {
    reach = net.radius * (F64(strand) / 16.0 * pi).cos()
    knots = List.filled_by(9, i => {
      share = F64(i) / 8.0
      Point { x: reach * share, y: -net.roof_at(share) } * pixels_per_meter
    })

    paint.line(pen, knots, "rgb(255 250 235 / 0.6)", 1.6)
    paint.disc(pen, knots[8], 6.0, "#ffd070")
  }
}
