// The page's address, which may name a season to open on, and then follows the screen.
import router
import ./almanac { SeasonNumber, read_season_number }
import ./game
import ./link { address_of }

// The season that the page was opened for.
pub var named: SeasonNumber? = read_season_number(router.query("season") else "")

var has_bad_number = router.query("season") is not none and @named is none

// A bad number is refused on the screen until the player gets on with the game.
pub live is_refused = @has_bad_number and not game.has_thrown_or_chosen

task follow_screen {
  restart on game.season?.number, router.url

  wanted = address_of(game.season?.number, router.url)
  if router.url != "{wanted}" { router.replace(wanted) }
}
