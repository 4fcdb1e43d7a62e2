// The canvas that shows the cove, and the loop that keeps it moving.
import browser
import ./game
import ./picture/camera
import ./picture/scene

// A hidden tab gets no frames, so a longer gap counts as this one.
const longest_frame_ms = 250.0

fn animate(canvas: HTMLCanvasElement) {
  pen = canvas.get_context("2d") else return
  var last_frame = await Window.next_frame()
  loop {
    now = await Window.next_frame()
    game.advance(min(now - last_frame, longest_frame_ms) / 1000.0)
    last_frame = now
    scale = F64(canvas.width) / camera.width
    pen.set_transform(scale, 0, 0, scale, 0, 0)
    scene.draw(pen, game.evening, game.aim, game.dusk)
  }
}

// How many of the canvas's pixels it takes for each of the picture's to look sharp in this window.
fn needed_density() -> F64 {
  (across, down) = Window.size()
  (F64(min(across, down)) * window.device_pixel_ratio / camera.height).clamp(1.0, 2.0)
}

pub view Stage() {
  var density = needed_density()

  task follow_window {
    loop {
      await Window.wait_for(["resize"])
      @density = needed_density()
    }
  }

  <canvas
    class="cove"
    width={(camera.width * @density).to_int_clamped()}
    height={(camera.height * @density).to_int_clamped()}
    role="img"
    aria-label="The cove"
    on.mount={await animate(element)}
  ></canvas>
}
