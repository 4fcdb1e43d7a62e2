// The measuring board, where each haul is laid out by kind and length against the order.
import browser
import icons { Icon }
import widgets/dialog
import ./fish { Kind }
import ./game
import ./haul { Haul, verdict_on }
import ./ledger { Entry }
import ./portrait { Portrait }
import ./progress { stars_for }
import ./score { Score }

fn headline() -> Text {
  if game.ledger.is_order_filled() {
    if game.throws == 1 {
      "Supper, in one throw of the net!"
    } else {
      "Supper is caught, in {game.throws} throws"
    }
  } else if game.is_over {
    "The light has gone, and supper is short"
  } else {
    "The haul from throw {game.own_throw}"
  }
}

pub view Board(haul: Haul) {
  <dialog.AlertDialog class="haul" aria-label="The haul" on.close={game.gather_net()}>
    <div>
      if not game.is_in_season and game.ledger.is_order_filled() {
        <p class="award">{stars_for(game.throws)}</p>
      }
      <h2>{headline()}</h2>
      <p class="story">{haul.story()}</p>
      if game.season is some(season) { <Points score={season.tonight()}/> }
    </div>
    <Ranks haul={haul}/>
    if game.is_in_season { <NextInSeason/> } else { <NextSteps/> }
  </dialog.AlertDialog>
}

view Points(score: Score) {
  parts = [
    ("Fish kept", score.for_kept),
    ("Fish released", score.for_released),
    ("Order", score.for_order),
    ("Throw bonus", score.for_throws_left),
    ("This evening", score.points()),
  ]

  <div class="score">
    <p>"Points"</p>
    <dl class="points" aria-label="The evening's points">
      for (name, points) in parts key name {
        <div><dt>{name}</dt><dd>"{points}"</dd></div>
      }
    </dl>
  </div>
}

fn runs_on_below(board: Element) -> Bool {
  edge = board.get_bounding_client_rect().bottom
  board.query_selector_all("section")
    .any(rank => rank.get_bounding_client_rect().bottom > edge + 1.0)
}

// A phone shows no scroll bar, so a long haul says that it goes on.
view Ranks(haul: Haul) {
  var has_more = false

  fn watch(board: Element) {
    ResizeObserver(_ => @has_more = runs_on_below(board)).observe(board)
    board.on_scroll(_ => @has_more = runs_on_below(board))
  }

  <div class="board" on.mount={watch(element)}>
    for kind in haul.kinds(game.ledger.order) {
      <Rank kind={kind} entries={haul.longest_first(kind)}/>
    }
  </div>
  if @has_more {
    <p class="more">"More below" <Icon name={icons.chevron_down}/></p>
  }
}

view NextSteps() {
  tomorrow = if game.ledger.is_order_filled() { game.day.next() } else { none }

  <footer>
    if game.is_over {
      <button on.click={game.start_day()}>"Replay {game.day.label}"</button>
    }
    <button
      class.primary={tomorrow is none}
      autofocus={tomorrow is none}
      on.click={game.gather_net()}
    >
      "Back to the pier"
    </button>
    if tomorrow is some(day) {
      <button class="primary" autofocus on.click={game.choose_day(day)}>"On to {day.label}"</button>
    }
  </footer>
}

view NextInSeason() {
  <footer>
    <button
      class.primary={not game.is_over}
      autofocus={not game.is_over}
      on.click={game.gather_net()}
    >
      "Back to the pier"
    </button>
    if game.is_over {
      <button class="primary" autofocus on.click={game.move_on()}>{game.onward}</button>
    }
  </footer>
}

// The fish of one kind stand on their tails, behind a line at the length that was ordered. Only the
// browser knows where their rows break, so each fish draws that line across its own row.
view Rank(kind: Kind, entries: List<Entry>) {
  ordered = game.ledger.order.line_for(kind)

  <section class="rank" aria-label={kind.label}>
    <header>
      <h3>{kind.label}</h3>
      <p>
        if ordered is some(line) {
          "{game.ledger.kept_of(kind)} of {line.count} in the basket"
        } else {
          "not on the order"
        }
      </p>
    </header>
    <div class="measure" style.--ordered={ordered?.min_length else 0}>
      if ordered is some(line) {
        <div class="mark"><div class="line"></div>"{line.min_length} cm"</div>
      }
      if entries.is_empty() { <p class="none">"None this time"</p> }
      <ol>
        for entry in entries key entry.fish.id {
          verdict = verdict_on(entry, game.ledger.order)
          <li class.kept={verdict == :kept}>
            <div class="fish" style.--length={entry.fish.length}>
              <Portrait kind={kind} is_upright={true}/>
            </div>
            if ordered is not none { <div class="line"></div> }
            <p><b>"{entry.fish.length}"</b> " {verdict.name}"</p>
          </li>
        }
      </ol>
    </div>
  </section>
}
