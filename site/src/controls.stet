// The bar of sliders under the picture.
import ./aiming
import ./focus
import ./game
import ./net { Mesh }

fn bearing(degrees: Int) -> Text {
  if degrees == 0 { return "straight out" }
  "{degrees.abs()}° {if degrees < 0 { "left" } else { "right" }}"
}

var is_focus_owed = false

// Throw is disabled while the net is out, which loses it the focus. So it gets that back once the
// haul is put away, unless the evening was left before there was one. This is a task because the
// page may ignore a handler's call to focus, once its button has gone.
task return_focus {
  run while @is_focus_owed

  await until game.haul is not none or game.can_throw
  if game.haul is not none {
    await until game.haul is none
    focus.go_to_next_move()
  }

  @is_focus_owed = false
}

fn throw_from_button() {
  game.throw()
  @is_focus_owed = true
}

fn start_again() {
  game.start_day()
  focus.go_to_next_move()
}

fn move_on() {
  game.move_on()
  focus.go_to_next_move()
}

pub view Controls() {
  aim = aiming.aim

  <section class="controls" aria-label="The throw">
    <Slider
      name="Direction"
      reading={bearing(aim.direction)}
      low={-45}
      high={45}
      setting={aim.direction}
      on.nudge={aiming.nudge(direction: value)}
    />
    <Slider
      name="Strength"
      reading="{aim.distance().to_fixed(1)} m"
      setting={aim.strength}
      on.nudge={aiming.nudge(strength: value)}
    />
    <Slider
      name="Spin"
      reading={aim.opening().label}
      setting={aim.spin}
      on.nudge={aiming.nudge(spin: value)}
    />
    <MeshChoice/>
    if game.is_over and game.is_in_season {
      <button id={focus.next_move} class="primary onward" on.click={move_on()}>
        {game.onward}
      </button>
    } else if game.is_over {
      <button id={focus.next_move} class="primary" on.click={start_again()}>"Start again"</button>
    } else {
      <button
        id={focus.next_move}
        class="primary"
        disabled={not game.can_throw}
        on.click={throw_from_button()}
      >
        "Throw"
      </button>
    }
  </section>
}

view Slider(name: Str, reading: Str, setting: Int, low: Int = 0, high: Int = 100, on.nudge: Int) {
  <div class="setting">
    <p>{name} <b>{reading}</b></p>
    <input
      type="range"
      aria-label={name}
      aria-valuetext={reading}
      min={low}
      max={high}
      value={setting}
      on.keydown={if event.key.starts_with("Arrow") { event.stop_propagation() }}
      on.input={on.nudge(value - setting)}
    />
  </div>
}

view MeshChoice() {
  <div class="setting">
    <p>"Mesh" <b>"holds over {aiming.mesh.gap} cm"</b></p>
    <div class="segmented" role="group" aria-label="Mesh">
      for mesh in Mesh.all {
        <button aria-pressed={mesh == aiming.mesh} on.click={aiming.choose_mesh(mesh)}>
          {mesh.label}
        </button>
      }
    </div>
  </div>
}
