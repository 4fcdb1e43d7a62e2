// The address by which a season is sent to a friend.
import ./almanac { SeasonNumber }

// Keeps the present address's path, and puts the number alone after it. The week has no number.
pub fn address_of(number: SeasonNumber?, present: Str) -> Href {
  ending = number.map(shown => "?season={shown}") else ""
  path = present.cut('#').0.cut('?').0

  // A path that starts with two slashes would be taken for another site.
  Href.on_this_site(path + ending) else address_of(number, "/")
}
