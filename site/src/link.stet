// The address by which a season is sent to a friend.
import ./almanac { SeasonNumber }
import ./logbook { Bookmark }

// Keeps the present address's path, and puts the number alone after it. The week has no number.
pub fn address_of(number: SeasonNumber?, present: Str) -> Href {
  ending = number.map(shown => "?season={shown}") else ""
  path = present.cut('#').0.cut('?').0

  // A path that starts with two slashes would be taken for another site.
  Href.on_this_site(path + ending) else address_of(number, "/")
}

// Whether an address that names this number goes back to the saved season, and starts none.
pub fn leads_back(number: SeasonNumber, saved: Bookmark?) -> Bool {
  // It never leads to another season than the one that it names.
  claim if result { saved?.number == number }

  // The saved season's own address never starts it again, however far it has got.
  claim if saved?.number == number { result }

  saved?.number == number
}
