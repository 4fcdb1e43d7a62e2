// The form in which a season's number is typed.
import ./almanac { SeasonNumber, read_season_number }
import ./focus
import ./saves

// This is part of the form's key, so that a form that has started a season gives way to a new one.
var forms_used = 0

// Resets the field and hands the focus on, once a typed number has started its season.
pub fn finish() {
  @forms_used += 1
  focus.go_to_next_move()
}

pub view Chooser(on.choose: SeasonNumber) {
  live offered = saves.bests.lowest_unfinished()

  <NumberForm key={(@offered, @forms_used)} offered={@offered} on.choose={on.choose(value)}/>
}

view NumberForm(offered: Int, on.choose: SeasonNumber) {
  var typed = "{offered}"
  var is_refused = false

  fn submit() {
    chosen = read_season_number(@typed)
    @is_refused = chosen is none
    if chosen is some(number) { on.choose(number) }
  }

  <form on.submit={submit()}>
    <input
      aria-label="Season number"
      aria-invalid={@is_refused}
      inputmode="numeric"
      autocomplete="off"
      value={edit @typed}
    />
    <button>"Start season"</button>
    if @is_refused { <p role="alert">"Choose a whole number from 1 to 9999."</p> }
  </form>
}
