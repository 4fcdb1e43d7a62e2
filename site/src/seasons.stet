// The part of the page where a season is chosen, or taken up again.
import ./almanac { read_season_number }
import ./focus
import ./game
import ./request
import ./saves
import ./season { season_length }

pub view Seasons() {
  live offered = saves.bests.lowest_unfinished()

  <section class="seasons" aria-label="The season">
    <header>
      <h2>"A season"</h2>
      if game.season is some(season) {
        <p>"{season.tonight().points().with_noun("point", "points")} this evening"</p>
      } else {
        <p>"{season_length} evenings in one cove"</p>
      }
    </header>
    if saves.is_damaged or request.has_dropped_damage {
      <p>"The saved season was damaged, so it has been dropped."</p>
    }
    if not game.is_in_season and saves.season is some(season) {
      <button
        class="resume"
        on.click={
          game.choose_season()
          focus.go_to_next_move()
        }
      >
        "Back to season {season.number}, evening {season.evening()}"
      </button>
    }
    <Chooser key={(@offered, request.typed_starts)} offered={@offered}/>
  </section>
}

view Chooser(offered: Int) {
  var typed = "{offered}"
  var is_refused = false

  fn start() {
    chosen = read_season_number(@typed)
    @is_refused = chosen is none
    if chosen is some(number) { request.ask_for(number) }
  }

  <form on.submit={start()}>
    <input
      aria-label="Season number"
      aria-invalid={@is_refused}
      inputmode="numeric"
      autocomplete="off"
      value={edit @typed}
    />
    <button>"Start season"</button>
    if @is_refused { <p role="alert">"Choose a whole number from 1 to 9999."</p> }
  </form>
}
