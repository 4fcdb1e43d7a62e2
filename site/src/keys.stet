// The keyboard's way to play.
import widgets/shortcuts { Command }
import ./aiming
import ./game
import ./net { Mesh }

pub type Shortcut = turn(Int) | reach(Int) | spin(Int) | choose(Mesh) | throw | hold_back

pub const commands: List<Command<Shortcut>> = [
  Command { id: :turn(-2), label: "Aim left", keys: "left" },
  Command { id: :turn(2), label: "Aim right", keys: "right" },
  Command { id: :reach(3), label: "More strength", keys: "up" },
  Command { id: :reach(-3), label: "Less strength", keys: "down" },
  Command { id: :spin(3), label: "More spin", keys: "d" },
  Command { id: :spin(-3), label: "Less spin", keys: "a" },
  Command { id: :choose(:fine), label: "Fine mesh", keys: "1" },
  Command { id: :choose(:medium), label: "Medium mesh", keys: "2" },
  Command { id: :choose(:wide), label: "Wide mesh", keys: "3" },
  Command { id: :throw, label: "Throw the net", keys: "t" },
  Command { id: :hold_back, label: "Call off a wind-up", keys: "escape" },
]

var listener = shortcuts.Listener()

pub fn press(event: KeyEvent) {
  shortcut = @listener.press(event, commands) else return
  match shortcut {
    :turn(degrees) => aiming.nudge(direction: degrees)
    :reach(percent) => aiming.nudge(strength: percent)
    :spin(percent) => aiming.nudge(spin: percent)
    :choose(mesh) => aiming.choose_mesh(mesh)
    :throw => game.throw()
    :hold_back => aiming.call_off()
  }
}
