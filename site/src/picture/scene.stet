// The whole view from the pier, drawn from back to front.
import ../aim { Aim }
import ../evening { Evening }
import ./from_above
import ./guide
import ./paint { Pen }
import ./pier
import ./shore
import ./water

pub fn draw(pen: Pen, evening: Evening, aim: Aim, dusk: F64) {
  shore.draw(pen, evening.seconds, dusk)
  water.draw_seabed(pen, evening.seconds, dusk, evening.depth)
  from_above.draw_all(pen, evening.in_the_water(), evening.depth)
  water.draw_surface(pen, evening.seconds, dusk)
  if evening.can_throw() { guide.draw(pen, aim, evening.depth) }
  pier.draw(pen, dusk, 0.0, evening.ledger.listed_as(:kept))
}
