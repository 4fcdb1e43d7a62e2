# Reviews

## 2027-01-09, at 48f0862

I drove the built site in Chromium. I tried 24 odd addresses, Back, Forward and reloads, second and frozen tabs, storage that was full, denied or cleared, double clicks and held keys, and four phone sizes. Three whole seasons of random throws, with two tabs and reloads, matched a separate model of the lists, nights, orders and totals. In scratch tests, 150 throws kept the rule of the catch, and all 9999 seasons had orders that could be filled while each night's fitting fish were all landed. No proved rule failed.

### Bugs, worst first

**1. Giving up one season can destroy another, unasked.**
- Input: in tab A, with season 3 unfinished, type 5 and press "Start season". Leave "Give up season 3?" waiting. In tab B, open `/?season=7`, give up season 3, and throw. Back in tab A, which still asks "Give up season 3?", press "Give it up".
- Right answer: season 7 stays until the player agrees to lose it. README.md says that you're "asked before an unfinished one is replaced".
- What it did: both tabs went to season 5, and season 7 was gone for good. No question ever named it.

**2. After the Back button, a reload doesn't return to what was on the screen, and can erase a finished season.**
- Input: finish season 3. In the same tab, open `/` and click Monday. Press Back, which shows the finished season at `/?season=3`. Reload.
- Right answer: the finished season. README.md says "A finished season outlasts a reload", and "A reload goes back to what its own tab was playing".
- What it did: it opened "Season 3, evening 1 of 7" with a total of 0. The season's results were gone.
- The other way round: with nothing saved, open `/`, and then `/?season=10` in the same tab. Back shows Monday at `/`, but a reload then opens season 10.
- Both were seen with Chromium's back/forward cache on, as it is by default.

**3. A net still catches fish after the player has left the page.** This one does little harm.
- Input: open `/?season=10`, and throw on the wide mesh with direction 13, strength 91 and spin 52. While the net is in the air, go to another page in that tab. Five seconds later, press Back.
- Right answer: 4 throws left, 43 fish swimming and a total of 0. README.md and the help say that a throw "catches nothing if you leave before its weights meet the bottom".
- What it did: the net carried on, kept 2 mullet and earned 74. The catch varies with the moment of the throw.

### For the owner to decide

I saw each of these. README.md allows them, but they could hurt a player.

- **Should an address erase a finished season without asking?** Finish season 3, and open `/?season=3` in a new tab, from the history or from a friend's reply. It starts again at evening 1, in the first tab too, even if the results are open there or were never seen. The best is saved, but the page shows it only once that season is finished again, so there's no total left to compare. Reloading a tab that slept on an older season's address erases a finished season in the same way.
- **Should a second tab offer "Next evening" while the fifth net is still out?** It says "supper is short" before that's known, and pressing the button leaves the net with nothing. Likewise, opening another season's address while the last net of evening 7 is out replaces the season unasked, and records its best without that haul.
- **Should a new season start while the last one's best can't be saved?** With storage nearly full, I finished season 1, started season 2 and reloaded. Season 1's best was gone. The page had only said "Your changes couldn't be saved on this device."
- **Does it matter that a saved haul is taken on trust?** A save edited by hand to land all 43 fish in one throw is accepted, even the sardines that no mesh holds. So a friend's total can be forged.
