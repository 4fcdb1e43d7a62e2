// The part of the page where a season is chosen, or taken up again.
import ./chooser { Chooser }
import ./focus
import ./game
import ./request
import ./saves
import ./season { season_length }

fn resume() {
  game.choose_season()
  focus.go_to_next_move()
}

pub view Seasons() {
  <section class="seasons" aria-label="The season">
    <header>
      <h2>"A season"</h2>
      if game.season is some(season) {
        <p>"{season.tonight().points().with_noun("point", "points")} this evening"</p>
      } else {
        <p>"{season_length} evenings in one cove"</p>
      }
    </header>
    if saves.has_dropped_season {
      <p>"The saved season was damaged, so it has been dropped."</p>
    }
    if not game.is_in_season and saves.season is some(season) {
      <button class="resume" on.click={resume()}>
        "Back to season {season.number}, evening {season.evening()}"
      </button>
    }
    <Chooser on.choose={request.ask_for(value)}/>
  </section>
}
