// A season as the browser saves it: its number, and every move that has been made. The lists, the
// throws and the points are worked out again from those, so they can't disagree with each other.
import json { Json }
import ./almanac { SeasonNumber }
import ./season { Move, Season }

// The id tells two tries at one number apart.
pub data Logbook { id: Text, number: SeasonNumber, moves: List<Move> }
pub Logbook is Json

// The evening that a tab is showing, which another tab may since have left or replaced.
pub data Bookmark { id: Text, number: SeasonNumber, evening: Int }

fn after(take before: Season?, move: Move) -> Season? {
  var season = try before
  if season.play(move) { season } else { none }
}

spec fn replayed(number: SeasonNumber, moves: [Move]) -> Season? {
  last = moves.last() else return Season(number)
  after(replayed(number, moves[..moves.size - 1]), last)
}

// Gives none if the book is damaged, and has a move that couldn't have been made.
pub fn Logbook.season(self) -> Season? {
  claim identical(result, replayed(@number, @moves))

  var season = some(Season(@number))
  for move in @moves { season = after(season, move) }

  season
}

pub fn Logbook.bookmark(self) -> Bookmark? {
  Bookmark { id: @id, number: @number, evening: (try @season()).evening() }
}

// Returns false, and changes nothing, if the move can't be made or was meant for another evening.
pub fn Logbook.add(edit self, meant_for: Bookmark, move: Move) -> Bool {
  claim result == (old @bookmark() == meant_for and after(old @season(), move) is not none)
  claim result or identical(self, old self)

  // Whoever reads the book next finds the season just as this move left it.
  claim if result {
    identical(@season(), after(old @season(), move)) and @id == old @id
  }

  longer = Logbook { ..self, moves: @moves + [move] }
  if @bookmark() != meant_for or longer.season() is none { return false }
  self = longer
  true
}
