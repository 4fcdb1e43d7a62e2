// What the browser keeps of the week and of seasons. Every tab reads and writes the same logbook.
import page
import storage
import ./almanac { SeasonNumber }
import ./bests { Bests }
import ./logbook { Bookmark, Logbook }
import ./progress { Progress, Throws }
import ./season { Move }
import ./week { Day }

live book = storage.slot<Logbook?>("season", none)

// These are kept apart, so that they outlast a season that's damaged.
live saved_progress = storage.slot("progress", Progress {})
live saved_bests = storage.slot("bests", Bests {})

// Each tab has its own value of the first, and they all share the second. revisit.stet sets them.
live reload_opens_season = storage.slot("in-season", false, area: :session)
live new_tab_opens_season = storage.slot("in-season", false)

// The slot holds on to its last value if that's damaged while the page is open.
live legible = if @book.is_unreadable { none } else { @book.value }

live is_damaged = @book.is_unreadable or (@legible is not none and @season is none)

pub live progress = @saved_progress.value
pub live season = @legible?.season()
pub live bookmark = @legible?.bookmark()
pub live opens_on_season = @reload_opens_season.found else @new_tab_opens_season.value

// A finished season counts at once, but isn't saved as a best while a net could still lower it.
pub live bests = @saved_bests.value.counting(@season)

// Whether the browser refused to save the latest move.
pub var is_stuck = false

// An address overwrites a damaged season before the player can be told. So that's told afterward,
// for as long as the season that took its place is on its first evening.
var in_place_of_damage: Bookmark? = none

// Whether to tell the player that a damaged season has been dropped.
pub live has_dropped_season =
  @is_damaged or (@bookmark is not none and @bookmark == @in_place_of_damage)

pub fn set_reload_opens_season(is_season: Bool) { @reload_opens_season.set(is_season) }
pub fn set_new_tab_opens_season(is_season: Bool) { @new_tab_opens_season.set(is_season) }

pub fn record_supper(day: Day, throws: Throws) {
  @saved_progress.change(it => it.record(day, throws))
}

fn save_best() {
  played = @season else return
  if played.is_finished() { @saved_bests.change(it => it.record(played)) }
}

// Returns false, and saves nothing, unless the newest saved season is the one to be replaced.
pub fn begin(number: SeasonNumber, replaced: Bookmark?, is_by_address: Bool) -> Bool {
  was_damaged = @is_damaged

  // A tab that was frozen, or behind the Back button, may have missed another's save.
  @book.read_again()
  if @bookmark != replaced { return false }
  save_best()
  @book.set(Logbook { id: page.uuid(), number, moves: [] })
  @is_stuck = @book.has_failed
  if was_damaged and is_by_address { @in_place_of_damage = @bookmark }
  true
}

// Returns false if the newest saved season has no place for the move, or it can't be saved. A
// reload would undo such a move, and so win back a throw.
pub fn add(meant_for: Bookmark, move: Move) -> Bool {
  is_added = @book.change(it => edit it is some(book) and book.add(meant_for, move))
  @is_stuck = is_added and @book.has_failed
  if @is_stuck {
    @book.change(it => if edit it is some(book) { _ = book.moves.pop() })
  }

  if @season?.is_settled() == true { save_best() }
  is_added and not @is_stuck
}
