// The measuring board, where each haul is laid out by kind and length against the order.
import widgets/dialog
import ./fish { Kind }
import ./game
import ./haul { Haul, verdict_on }
import ./ledger { Entry }
import ./portrait { Portrait }
import ./progress { stars_for }

const pixels_per_cm = 4

fn headline() -> Text {
  if game.ledger.is_order_filled() {
    if game.throws == 1 {
      "Supper, in one throw of the net!"
    } else {
      "Supper is caught, in {game.throws} throws"
    }
  } else if game.is_over {
    "The light has gone, and supper is short"
  } else {
    "The haul from throw {game.throws}"
  }
}

pub view Board(haul: Haul) {
  <dialog.AlertDialog class="haul" aria-label="The haul" on.close={game.gather_net()}>
    if game.ledger.is_order_filled() { <p class="award">{stars_for(game.throws)}</p> }
    <h2>{headline()}</h2>
    <p class="story">{haul.story()}</p>
    <div class="board">
      for kind in haul.kinds(game.ledger.order) {
        <Rank kind={kind} entries={haul.longest_first(kind)}/>
      }
    </div>
    <NextSteps/>
  </dialog.AlertDialog>
}

view NextSteps() {
  tomorrow = if game.ledger.is_order_filled() { game.day.next() } else { none }

  <footer>
    if game.is_over {
      <button on.click={game.start(game.day)}>"Replay {game.day.label}"</button>
    }
    <button
      class.primary={tomorrow is none}
      autofocus={tomorrow is none}
      on.click={game.gather_net()}
    >
      "Back to the pier"
    </button>
    if tomorrow is some(day) {
      <button class="primary" autofocus on.click={game.start(day)}>"On to {day.label}"</button>
    }
  </footer>
}

// The fish of one kind stand on their tails, behind a line at the length that was ordered.
view Rank(kind: Kind, entries: List<Entry>) {
  ordered = game.ledger.order.line_for(kind)

  <section class="rank" aria-label={kind.label}>
    <header>
      <h3>{kind.label}</h3>
      <p>
        if ordered is some(line) {
          "{game.ledger.kept_of(kind)} of {line.count} in the basket"
        } else {
          "not on the order"
        }
      </p>
    </header>
    <div class="measure" style.min-height="{(ordered?.min_length else 0) * pixels_per_cm + 64}px">
      if ordered is some(line) {
        <div class="mark" style.height="{line.min_length * pixels_per_cm}px">
          "{line.min_length} cm"
        </div>
      }
      if entries.is_empty() { <p class="none">"None this time"</p> }
      <ol>
        for entry in entries key entry.fish.id {
          verdict = verdict_on(entry, game.ledger.order)
          <li class.kept={verdict == :kept}>
            <div class="fish" style.height="{entry.fish.length * pixels_per_cm}px">
              <Portrait kind={kind} is_upright={true}/>
            </div>
            <p><b>"{entry.fish.length}"</b> " {verdict.name}"</p>
          </li>
        }
      </ol>
    </div>
  </section>
}
