// The page's state, and the only code that changes it.
import ./address
import ./aiming
import ./almanac { SeasonNumber }
import ./evening { Evening }
import ./haul { Haul }
import ./logbook { Bookmark }
import ./results
import ./saves
import ./season { Move }
import ./week { Day }

const longest_step = 0.02

pub var day = saves.progress.first_open_day()

// This is none while the week is being played.
pub var bookmark: Bookmark? = if saves.was_in_season { saves.bookmark } else { none }
pub live season = if @bookmark is none { none } else { saves.season }

pub var evening = @season?.resume() else Evening(@day.plan())

// Which of the evening's throws was made here last, since another tab may have thrown after it.
pub var own_throw = 0

pub live plan = @season?.plan() else @day.plan()
pub live onward: Text = if @season?.is_finished() == true { "See results" } else { "Next evening" }

// The evening changes with every frame, so the views follow just these parts of it.
pub live ledger = @evening.ledger
pub live throws = @evening.throws
pub live can_throw = @evening.can_throw()
pub live is_over = @evening.phase is :aiming | :laid_out(_) and not @evening.wants_another_throw()
pub live haul = if @evening.phase is :laid_out(cast) { some(Haul.of(cast, @ledger)) } else { none }

pub fn throw() {
  aiming.end_windup()
  if not @evening.can_throw() { return }
  address.forget_refusal()
  @evening.throw(aiming.aim, aiming.mesh)
  @own_throw = @evening.throws
  save_move(:throw)
}

pub fn gather_net() { @evening.gather_net() }

pub fn start(chosen: Day) {
  aiming.call_off()
  @day = chosen
  results.close()
  @bookmark = none
  @evening = Evening(chosen.plan())
}

// Returns false, and starts nothing, if the season to be replaced is no longer the saved one.
pub fn start_season(number: SeasonNumber, replaced: Bookmark?) -> Bool {
  if not saves.begin(number, replaced) { return false }
  address.forget_refusal()
  resume_season()
  true
}

// Any net that's out is left behind. With no season to go to, this goes back to the week.
pub fn resume_season() {
  saved_season = saves.season else return start(@day)
  aiming.call_off()
  results.close()
  @bookmark = saves.bookmark
  @evening = saved_season.resume()
}

task follow_other_tabs {
  restart on saves.season, saves.bookmark

  follow_season()
}

// The saved season has the last word, whichever tab wrote it.
fn follow_season() {
  if @bookmark is none { return }
  if @bookmark == saves.bookmark and saves.season is some(season) {
    if @evening.catch_up(season.ledger, season.throws) { return }
  }

  resume_season()
}

fn save_move(move: Move) {
  meant_for = @bookmark else return
  if saves.add(meant_for, move) { follow_season() } else { resume_season() }
}

// After the last evening, this opens the results.
pub fn move_on() {
  was_finished = @season?.is_finished() == true
  gather_net()
  if @season?.is_settled() == false { save_move(:move_on) }
  if was_finished and @season?.is_settled() == true { results.open() }
}

// A long frame is cut into short steps, so that fish behave alike on a slow screen and a fast one.
pub fn advance(seconds: F64) {
  was_filled = @evening.ledger.is_order_filled()
  was_out = @evening.phase is :casting(_)
  steps = (seconds / longest_step).ceil().to_int_clamped()
  for _ in 0..steps { @evening.step(seconds / F64(steps)) }
  if @bookmark is not none {
    if was_out and @evening.phase is :hauling(cast, _) { save_move(:land(cast.caught)) }
  } else if @evening.ledger.is_order_filled() and not was_filled {
    saves.record_supper(@day, @evening.throws)
  }
}
