// The whole view from the pier, drawn from back to front.
import ../evening { Evening }
import ./from_above
import ./paint { Pen }
import ./shore
import ./water

pub fn draw(pen: Pen, evening: Evening, dusk: F64) {
  shore.draw(pen, evening.seconds, dusk)
  water.draw_seabed(pen, evening.seconds, dusk, evening.depth)
  from_above.draw_all(pen, evening.in_the_water(), evening.depth)
  water.draw_surface(pen, evening.seconds, dusk)
}
