// What this tab is playing, which is a day of the week or the saved season, and its evening.
import ./aiming
import ./evening { Evening }
import ./haul { Haul }
import ./logbook { Bookmark }
import ./results
import ./saves
import ./season { Move }
import ./week { Day }

const longest_step = 0.02

// While a season is played, this is the day to fall back on.
pub var day = saves.progress.first_open_day()

// Which evening of which saved season is on the screen. The week has none.
pub var bookmark: Bookmark? = if saves.opens_on_season { saves.bookmark } else { none }
pub live is_in_season = @bookmark is not none
pub live season = if @is_in_season { saves.season } else { none }

pub var evening = @season?.resume() else Evening(@day.plan())

// Which of the evening's throws was made here last, since another tab may have thrown after it.
pub var own_throw = 0

// Whether the player has thrown, or chosen a day or a season, since this page was opened. Setting
// up a throw doesn't count, and nor does following another tab.
pub var has_thrown_or_chosen = false

pub live plan = @season?.plan() else @day.plan()
pub live onward: Text = if @season?.is_finished() == true { "See results" } else { "Next evening" }

// The evening changes with every frame, so the views follow just these parts of it.
pub live ledger = @evening.ledger
pub live throws = @evening.throws
pub live can_throw = @evening.can_throw()
pub live is_over = @evening.phase is :aiming | :laid_out(_) and not @evening.wants_another_throw()
pub live haul = if @evening.phase is :laid_out(cast) { some(Haul.of(cast, @ledger)) } else { none }

// A day that's already open carries on.
pub fn choose_day(chosen: Day) {
  @has_thrown_or_chosen = true
  if not @is_in_season and chosen == @day { return }
  @day = chosen
  start_day()
}

// Goes to the season that's saved.
pub fn choose_season() {
  @has_thrown_or_chosen = true
  resume_season()
}

pub fn start_day() { show(Evening(@day.plan()), none) }

// With no season to go to, this goes back to the week.
fn resume_season() {
  saved = saves.season else return start_day()
  show(saved.resume(), saves.bookmark)
}

// Any net that's out is left behind.
fn show(take evening: Evening, take bookmark: Bookmark?) {
  aiming.call_off()
  results.close()
  @bookmark = bookmark
  @evening = evening
}

pub fn throw() {
  aiming.end_windup()
  if not @evening.can_throw() { return }
  @has_thrown_or_chosen = true
  @evening.throw(aiming.aim, aiming.mesh)
  @own_throw = @evening.throws
  save_move(:throw)
}

// A long frame is cut into short steps, so that fish behave alike on a slow screen and a fast one.
pub fn advance(seconds: F64) {
  was_filled = @evening.ledger.is_order_filled()
  was_out = @evening.phase is :casting(_)
  steps = (seconds / longest_step).ceil().to_int_clamped()
  for _ in 0..steps { @evening.step(seconds / F64(steps)) }
  if @is_in_season {
    if was_out and @evening.phase is :hauling(cast, _) { save_move(:land(cast.caught)) }
  } else if @evening.ledger.is_order_filled() and not was_filled {
    saves.record_supper(@day, @evening.throws)
  }
}

pub fn gather_net() { @evening.gather_net() }

// After the last evening, this opens the results.
pub fn move_on() {
  was_finished = @season?.is_finished() == true
  gather_net()
  if @season?.is_settled() == false { save_move(:move_on) }
  if was_finished and @season?.is_settled() == true { results.open() }
}

// The week has no moves to save.
fn save_move(move: Move) {
  meant_for = @bookmark else return
  if saves.add(meant_for, move) { follow_season() } else { resume_season() }
}

task follow_other_tabs {
  restart on saves.season, saves.bookmark

  if @is_in_season { follow_season() }
}

// The saved season has the last word, whichever tab wrote it.
fn follow_season() {
  if @bookmark == saves.bookmark and saves.season is some(season) {
    if @evening.catch_up(season.ledger, season.throws) { return }
  }

  resume_season()
}
