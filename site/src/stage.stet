// The canvas that shows the cove, and the loop that keeps it moving.
import browser
import ./address
import ./aiming
import ./evening { throws_allowed }
import ./game
import ./hand { Finger }
import ./picture/camera
import ./picture/cutaway
import ./picture/scene
import ./saves
import ./space { Point, mix }

// A hidden tab gets no frames, so a longer gap counts as this one.
const longest_frame_ms = 250.0

// The sun sinks a little with each throw. The dusk follows it smoothly, from 0 to 1.
fn dusk_after(dusk: F64, seconds: F64) -> F64 {
  mix(dusk, F64(game.throws) / F64(throws_allowed), min(1.0, seconds * 0.7))
}

fn animate(canvas: HTMLCanvasElement) {
  pen = canvas.get_context("2d") else return
  var last_frame = await Window.next_frame(), dusk = 0.0
  loop {
    now = await Window.next_frame()
    seconds = min(now - last_frame, longest_frame_ms) / 1000.0
    last_frame = now
    game.advance(seconds)
    aiming.wind_up(seconds)
    dusk = dusk_after(dusk, seconds)
    scale = F64(canvas.width) / camera.width
    pen.set_transform(scale, 0, 0, scale, 0, 0)
    scene.draw(pen, game.evening, aiming.aim, aiming.is_winding, dusk)
  }
}

fn animate_cutaway(canvas: HTMLCanvasElement) {
  pen = canvas.get_context("2d") else return
  loop {
    _ = await Window.next_frame()
    cutaway.draw(pen, game.evening, aiming.aim)
  }
}

// How many of the canvas's pixels it takes for each of the picture's to look sharp in this window.
fn needed_density() -> F64 {
  (across, down) = Window.size()
  (F64(min(across, down)) * window.device_pixel_ratio / camera.height).clamp(1.0, 2.0)
}

fn water_under(event: PointerEvent) -> Point {
  camera.water_under(Point { x: event.x, y: event.y }, Point { x: event.width, y: event.height })
}

fn is_over_cove(event: PointerEvent) -> Bool {
  0.0 <= event.x <= event.width and 0.0 <= event.y <= event.height
}

fn in_full(event: PointerEvent) -> browser.PointerEvent? {
  browser.event_of(event.handle)?.as<browser.PointerEvent>()
}

fn finger_of(event: PointerEvent) -> Finger? {
  if not event.touch { return none }
  spot = Point { x: event.client_x, y: event.client_y }
  Finger { spot, is_alone_on_screen: in_full(event)?.is_primary == true }
}

// A busy page hears many moves as one, too late to tell a swipe by. So this has each of them, with
// its time, unless the browser won't give them.
fn path_of(event: PointerEvent) -> List<(Point, F64)> {
  latest = (Point { x: event.client_x, y: event.client_y }, event.time_stamp)
  merged = in_full(event) else return [latest]
  moves = merged.get_coalesced_events() catch _ { return [latest] }
  moves.map(move => (Point { x: move.client_x, y: move.client_y }, move.time_stamp)) + [latest]
}

// These only read the browser's events. What a press or a touch does is in hand.stet.
fn press(event: PointerEvent) {
  if event.button != 0 { return }
  aiming.press(event.id, water_under(event), event.time_stamp, finger_of(event), game.can_throw)
}

fn drag(event: PointerEvent) { aiming.drag(event.id, water_under(event), path_of(event)) }

fn let_go(event: PointerEvent, is_over_cove: Bool) {
  if aiming.let_go(event.id, is_over_cove, event.time_stamp) { game.throw() }
}

// A button that's let go in another window is never reported.
task call_off_on_blur {
  loop {
    await Window.wait_for(["blur"])
    aiming.call_off()
  }
}

live prompt: Text = match game.evening.phase {
  :casting(cast) if cast.net.stage == :flying => "The net opens…"
  :casting(_) => "The weights are sinking…"
  :hauling(cast, _) => "On the bottom, with {cast.caught.size} fish in the net"
  _ if game.is_in_season and saves.is_stuck => "This browser won't save, so the season can't go on."
  _ if game.is_over and game.ledger.is_order_filled() => "Supper is in the basket."
  _ if game.is_over and game.is_in_season => "The light has gone, and supper is short."
  _ if game.is_over => "It's too dark to throw again."
  _ if aiming.is_winding => "Let go when the ring turns gold."
  else => "Press and hold on the water, just ahead of the fish."
}

pub view Stage() {
  left = throws_allowed - game.throws

  <div class="stage">
    <Cove/>
    <figure class="cutaway">
      <canvas
        width={cutaway.width}
        height={cutaway.height}
        aria-hidden="true"
        on.mount={await animate_cutaway(element)}
      ></canvas>
      <figcaption>"From the side, {game.plan.depth.to_fixed(1)} m deep"</figcaption>
    </figure>
    <div class="captions">
      <p role="status">{@prompt}</p>
      if not game.is_over {
        <p class="throws">"{left.with_noun("throw", "throws")} left"</p>
      }
      if address.is_refused {
        <p class="refusal" role="alert">"That address names no season."</p>
      }
    </div>
  </div>
}

view Cove() {
  var density = needed_density()

  task follow_window {
    loop {
      await Window.wait_for(["resize"])
      @density = needed_density()
    }
  }

  <canvas
    class="cove"
    width={(camera.width * @density).to_int_clamped()}
    height={(camera.height * @density).to_int_clamped()}
    role="img"
    aria-label="The cove"
    on.pointerdown={press(event)}
    on.pointermove={drag(event)}
    on.pointerup={let_go(event, is_over_cove(event))}
    on.pointercancel={let_go(event, false)}
    on.contextmenu={event.prevent_default()}
    on.mount={await animate(element)}
  ></canvas>
}
