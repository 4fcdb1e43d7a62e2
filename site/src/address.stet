// The page's address, which may name a season to open on, and then follows the screen.
import router
import ./almanac { SeasonNumber, read_season_number }
import ./game
import ./link { address_of }

// The season that the page was opened for.
pub var named: SeasonNumber? = read_season_number(router.query("season") else "")

// Whether the page was opened with a bad number, and the player has yet to throw or choose.
pub var is_refused = router.query("season") is not none and @named is none

pub fn forget_refusal() { @is_refused = false }

task follow_screen {
  restart on game.season?.number, router.url

  wanted = address_of(game.season?.number, router.url)
  if router.url != "{wanted}" { router.replace(wanted) }
}
