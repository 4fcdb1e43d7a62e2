// The whole view from the pier, drawn from back to front.
import ../aim { Aim }
import ../evening { Cast, Evening, hauling_seconds }
import ../fish { Fish }
import ../space { Point, ease }
import ../swimming { Swimmer }
import ./from_above
import ./guide
import ./netting { Shape }
import ./paint { Pen }
import ./pier
import ./shore
import ./splash
import ./water

pub fn draw(pen: Pen, evening: Evening, aim: Aim, is_winding: Bool, dusk: F64) {
  shore.draw(pen, evening.seconds, dusk)
  water.draw_seabed(pen, evening.seconds, dusk, evening.depth)
  from_above.draw_all(pen, evening.in_the_water(), evening.depth)
  water.draw_surface(pen, evening.seconds, dusk)

  swing = if is_winding { -F64(aim.spin) / 100.0 } else { swing_of(evening) }
  hand = pier.hand(swing)
  match evening.phase {
    :aiming => if evening.can_throw() { guide.draw(pen, aim, evening.depth) }
    :casting(cast) => draw_cast(pen, cast, hand)
    :hauling(cast, seconds) => draw_haul(pen, evening, cast, seconds / hauling_seconds, hand)
    :laid_out(_) => {}
  }

  pier.draw(pen, dusk, swing, in_the_basket(evening))
  if evening.phase is :aiming | :laid_out(_) {
    netting.draw_in_hand(pen, hand, (evening.seconds * 2.5).sin() * 3.0 - swing * 34.0)
  }
}

// A fish is listed as kept once the weights are down, but it isn't drawn there until it's ashore.
fn in_the_basket(evening: Evening) -> List<Fish> {
  kept = evening.ledger.listed_as(:kept)
  :hauling(cast, _) = evening.phase else return kept
  kept.filter(fish => not cast.caught.has(fish.id))
}

fn swing_of(evening: Evening) -> F64 {
  match evening.phase {
    :casting(cast) => ease(cast.net.seconds * 8.0) - 0.4 * ease(cast.net.seconds - 0.5)
    :hauling(_, seconds) => 0.6 * (seconds * 9.6).cos()
    else => 0.0
  }
}

fn draw_cast(pen: Pen, cast: Cast, hand: Point) {
  net = cast.net
  shape = Shape.of(net)
  if net.stage == :flying { splash.draw_shadow(pen, net) }
  netting.draw(pen, shape)
  splash.draw(pen, net, net.seconds - net.aim.flight_seconds())
  netting.draw_line(pen, hand, shape.horn_in_picture(), 26.0)
}

fn draw_haul(pen: Pen, evening: Evening, cast: Cast, share: F64, hand: Point) {
  net = cast.net
  bag = Shape.of(net).hauled(share)
  splash.draw_sand(pen, net, share)
  for id in cast.caught {
    caught = evening.swimmers[id]
    place = bag.center
      + (caught.place - net.center) * ((1.0 - 0.5 * ease(share * 3.0)) * bag.radius / net.radius)
    tail_beat = evening.seconds * 24.0 + F64(id)
    from_above.draw(pen, Swimmer { ..caught, place, height: bag.height + 0.15, tail_beat })
  }

  netting.draw(pen, bag)
  netting.draw_line(pen, hand, bag.horn_in_picture(), 0.0)
}
