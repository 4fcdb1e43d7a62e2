// What the browser keeps of seasons. Every tab reads and writes the same logbook.
import page
import storage
import ./almanac { SeasonNumber }
import ./game
import ./logbook { Bookmark, Logbook }
import ./season { Move }

live book = storage.slot<Logbook?>("season", none, on.outside_change: game.follow_season())

// A reload goes back to what its own tab was playing, and a new tab to what was chosen last.
live is_in_season_here = storage.slot("in-season", false, area: :session)
live is_in_season_lately = storage.slot("in-season", false)

pub live season = @book.value?.season()
pub live bookmark = @book.value?.bookmark()
pub live is_damaged = @book.is_unreadable or (@book.value is not none and @season is none)
pub live was_in_season = @is_in_season_here.found else @is_in_season_lately.value

task remember_mode {
  restart on game.bookmark

  @is_in_season_here.set(game.bookmark is not none)
  @is_in_season_lately.set(game.bookmark is not none)
}

pub fn begin(number: SeasonNumber) { @book.set(Logbook { id: page.uuid(), number, moves: [] }) }

// Returns false if the newest saved season has no place for the move.
pub fn add(meant_for: Bookmark, move: Move) -> Bool {
  @book.change(it => edit it is some(book) and book.add(meant_for, move))
}
