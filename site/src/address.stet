// The page's address, which names the season that's on the screen.
import router
import ./game
import ./link { address_of }

task follow_screen {
  restart on game.season?.number, router.url

  wanted = address_of(game.season?.number, router.url)
  if router.url != "{wanted}" { router.replace(wanted) }
}
