// The canvas that shows the cove, and the loop that keeps it moving.
import browser
import ./address
import ./evening { throws_allowed }
import ./game
import ./picture/camera
import ./picture/cutaway
import ./picture/scene
import ./saves
import ./space { Point }

// A hidden tab gets no frames, so a longer gap counts as this one.
const longest_frame_ms = 250.0

fn animate(canvas: HTMLCanvasElement) {
  pen = canvas.get_context("2d") else return
  var last_frame = await Window.next_frame()
  loop {
    now = await Window.next_frame()
    game.advance(min(now - last_frame, longest_frame_ms) / 1000.0)
    last_frame = now
    scale = F64(canvas.width) / camera.width
    pen.set_transform(scale, 0, 0, scale, 0, 0)
    scene.draw(pen, game.evening, game.aim, game.is_winding, game.dusk)
  }
}

fn animate_cutaway(canvas: HTMLCanvasElement) {
  pen = canvas.get_context("2d") else return
  loop {
    _ = await Window.next_frame()
    cutaway.draw(pen, game.evening, game.aim)
  }
}

// How many of the canvas's pixels it takes for each of the picture's to look sharp in this window.
fn needed_density() -> F64 {
  (across, down) = Window.size()
  (F64(min(across, down)) * window.device_pixel_ratio / camera.height).clamp(1.0, 2.0)
}

fn water_under(event: PointerEvent) -> Point {
  camera.water_under(Point { x: event.x, y: event.y }, Point { x: event.width, y: event.height })
}

fn is_over_cove(event: PointerEvent) -> Bool {
  0.0 <= event.x <= event.width and 0.0 <= event.y <= event.height
}

fn in_full(event: PointerEvent) -> browser.PointerEvent? {
  browser.event_of(event.handle)?.as<browser.PointerEvent>()
}

fn press(event: PointerEvent) {
  if event.button != 0 { return }

  // No other finger is on the screen, even if the page was away and never heard one lift.
  if event.touch and in_full(event)?.is_primary == true { game.forget_fingers() }
  touched = if event.touch { some(Point { x: event.client_x, y: event.client_y }) } else { none }
  game.press(event.id, water_under(event), event.time_stamp, touched)
}

fn drag(event: PointerEvent) {
  for (spot, time) in path_of(event) { game.call_off_if_swiped(event.id, spot, time) }
  game.drag(event.id, water_under(event))
}

// A busy page hears many moves as one, too late to tell a swipe by. So this has each of them, with
// its time, unless the browser won't give them.
fn path_of(event: PointerEvent) -> List<(Point, F64)> {
  latest = (Point { x: event.client_x, y: event.client_y }, event.time_stamp)
  merged = in_full(event) else return [latest]
  moves = merged.get_coalesced_events() catch _ { return [latest] }
  moves.map(move => (Point { x: move.client_x, y: move.client_y }, move.time_stamp)) + [latest]
}

// A button that's let go in another window is never reported.
task call_off_on_blur {
  loop {
    await Window.wait_for(["blur"])
    game.call_off()
  }
}

live prompt: Text = match game.evening.phase {
  :casting(cast) if cast.net.stage == :flying => "The net opens…"
  :casting(_) => "The weights are sinking…"
  :hauling(cast, _) => "On the bottom, with {cast.caught.size} fish in the net"
  _ if game.season is not none and saves.is_stuck =>
    "This browser won't save, so the season can't go on."
  _ if game.is_over and game.ledger.is_order_filled() => "Supper is in the basket."
  _ if game.is_over and game.season is not none => "The light has gone, and supper is short."
  _ if game.is_over => "It's too dark to throw again."
  _ if game.is_winding => "Let go when the ring turns gold."
  else => "Press and hold on the water, just ahead of the fish."
}

pub view Stage() {
  left = throws_allowed - game.throws

  <div class="stage">
    <Cove/>
    <figure class="cutaway">
      <canvas
        width={cutaway.width}
        height={cutaway.height}
        aria-hidden="true"
        on.mount={await animate_cutaway(element)}
      ></canvas>
      <figcaption>"From the side, {game.plan.depth.to_fixed(1)} m deep"</figcaption>
    </figure>
    <div class="captions">
      <p role="status">{@prompt}</p>
      if not game.is_over {
        <p class="throws">"{left.with_noun("throw", "throws")} left"</p>
      }
      if address.is_refused {
        <p class="refusal" role="alert">"That address names no season."</p>
      }
    </div>
  </div>
}

view Cove() {
  var density = needed_density()

  task follow_window {
    loop {
      await Window.wait_for(["resize"])
      @density = needed_density()
    }
  }

  <canvas
    class="cove"
    width={(camera.width * @density).to_int_clamped()}
    height={(camera.height * @density).to_int_clamped()}
    role="img"
    aria-label="The cove"
    on.pointerdown={press(event)}
    on.pointermove={drag(event)}
    on.pointerup={game.let_go(event.id, is_over_cove(event), event.time_stamp)}
    on.pointercancel={game.let_go(event.id, false, event.time_stamp)}
    on.contextmenu={event.prevent_default()}
    on.mount={await animate(element)}
  ></canvas>
}
