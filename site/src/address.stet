// The page's address, which starts the season that it names, and then follows the screen.
import router
import ./almanac { SeasonNumber, read_season_number }
import ./game
import ./link { address_of, leads_back }
import ./logbook { Bookmark }
import ./saves
import ./seasons { may_replace }

// The season that the page was opened for, until it's on the screen or has been turned down.
var named: SeasonNumber? = read_season_number(router.query("season") else "")

// Whether the page was opened with a bad number, and the player has yet to throw or choose.
pub var is_refused = router.query("season") is not none and @named is none

pub fn forget_refusal() { @is_refused = false }

// This is read before the tab records what it has opened on.
var was_in_season = saves.was_in_season_here

// An address overwrites a damaged season before the player can be told, so that's told afterward.
var in_place_of_damage: Bookmark? = none

pub live has_dropped_damage =
  @in_place_of_damage is not none and @in_place_of_damage == saves.bookmark

// Another tab may change the saved season while the question waits, and then it's thought out anew.
task open_named_season {
  run while @named is not none
  restart on saves.bookmark

  number = @named else return
  if leads_back(number, saves.season, @was_in_season) {
    game.resume_season()
  } else if await may_replace(reason: "The address that you opened starts season {number}.") {
    was_damaged = saves.is_damaged
    game.start_season(number)
    if was_damaged { @in_place_of_damage = saves.bookmark }
  }

  @named = none
}

task follow_screen {
  restart on game.season?.number, router.url

  wanted = address_of(game.season?.number, router.url)
  if router.url != "{wanted}" { router.replace(wanted) }
}
