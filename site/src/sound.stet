// When each sound is played, and the button that mutes them.
import icons { Icon }
import storage
import ./game
import ./speaker { Cue, Speaker }

live is_muted = storage.slot("muted", false)

live cue: Cue? = match game.evening.phase {
  :casting(cast) => if cast.net.stage == :flying { :whoosh } else { :splash }
  :hauling(_, _) => :thud
  :laid_out(_) if game.ledger.is_order_filled() => :fanfare
  else => none
}

task play_cues {
  restart on @cue

  if @cue is some(cue) and not @is_muted.value { Speaker.play(cue) }
}

task stop_when_muted {
  run while @is_muted.value

  Speaker.stop()
}

pub view MuteButton() {
  <button
    class="ghost icon"
    aria-label="Mute"
    aria-pressed={@is_muted.value}
    on.click={@is_muted.set(not @is_muted.value)}
  >
    <Icon name={if @is_muted.value { icons.volume_x } else { icons.volume_2 }}/>
  </button>
}
