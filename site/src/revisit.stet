// Notes whether the week or a season is being played, for a reload or a new tab to open on.
import ./address
import ./game
import ./saves

task remember_what_is_played {
  restart on game.bookmark, address.is_refused

  saves.set_reload_opens_season(game.is_in_season)

  // An address with a bad number changes nothing that's saved, even what a new tab opens on.
  if not address.is_refused { saves.set_new_tab_opens_season(game.is_in_season) }
}
