# Reviews

## 2027-01-09, at 48f0862

I drove the built site in Chromium. I tried 24 odd addresses, Back, Forward and reloads, second and frozen tabs, storage that was full, denied or cleared, double clicks and held keys, and four phone sizes. Three whole seasons of random throws, with two tabs and reloads, matched a separate model of the lists, nights, orders and totals. In scratch tests, 150 throws kept the rule of the catch, and all 9999 seasons had orders that could be filled while each night's fitting fish were all landed. No proved rule failed.

### Bugs, worst first

**1. Giving up one season can destroy another, unasked.**
- Input: in tab A, with season 3 unfinished, type 5 and press "Start season". Leave "Give up season 3?" waiting. In tab B, open `/?season=7`, give up season 3, and throw. Back in tab A, which still asks "Give up season 3?", press "Give it up".
- Right answer: season 7 stays until the player agrees to lose it. README.md says that you're "asked before an unfinished one is replaced".
- What it did: both tabs went to season 5, and season 7 was gone for good. No question ever named it.

**2. After the Back button, a reload doesn't return to what was on the screen, and can erase a finished season.**
- Input: finish season 3. In the same tab, open `/` and click Monday. Press Back, which shows the finished season at `/?season=3`. Reload.
- Right answer: the finished season. README.md says "A finished season outlasts a reload", and "A reload goes back to what its own tab was playing".
- What it did: it opened "Season 3, evening 1 of 7" with a total of 0. The season's results were gone.
- The other way round: with nothing saved, open `/`, and then `/?season=10` in the same tab. Back shows Monday at `/`, but a reload then opens season 10.
- Both were seen with Chromium's back/forward cache on, as it is by default.

**3. A net still catches fish after the player has left the page.** This one does little harm.
- Input: open `/?season=10`, and throw on the wide mesh with direction 13, strength 91 and spin 52. While the net is in the air, go to another page in that tab. Five seconds later, press Back.
- Right answer: 4 throws left, 43 fish swimming and a total of 0. README.md and the help say that a throw "catches nothing if you leave before its weights meet the bottom".
- What it did: the net carried on, kept 2 mullet and earned 74. The catch varies with the moment of the throw.

### For the owner to decide

I saw each of these. README.md allows them, but they could hurt a player.

- **Should an address erase a finished season without asking?** Finish season 3, and open `/?season=3` in a new tab, from the history or from a friend's reply. It starts again at evening 1, in the first tab too, even if the results are open there or were never seen. The best is saved, but the page shows it only once that season is finished again, so there's no total left to compare. Reloading a tab that slept on an older season's address erases a finished season in the same way.
- **Should a second tab offer "Next evening" while the fifth net is still out?** It says "supper is short" before that's known, and pressing the button leaves the net with nothing. Likewise, opening another season's address while the last net of evening 7 is out replaces the season unasked, and records its best without that haul.
- **Should a new season start while the last one's best can't be saved?** With storage nearly full, I finished season 1, started season 2 and reloaded. Season 1's best was gone. The page had only said "Your changes couldn't be saved on this device."
- **Does it matter that a saved haul is taken on trust?** A save edited by hand to land all 43 fish in one throw is accepted, even the sardines that no mesh holds. So a friend's total can be forged.

## 2027-01-09, at 5ed2650

This second review looked where the first didn't, and didn't retry its three bugs. In Chromium, on the built site, I tried the mouse, touch gestures and keys, one dialog over another, sorting the list, twelve screens from 320 to 2560 wide, larger fonts, high contrast, six frame rates, a long sitting, damaged bests and stars, and a killed browser. About 5,600 random clicks, holds, keys, waits and reloads, on three screens, raised no error and left the address, the lists and the throws left in agreement. In a scratch test of 5,839 throws, no fish jumped, left the water or passed through a mesh that holds it. No proved rule failed.

### Bugs, worst first

**1. With a larger font, the Throw button is buried under the week, and a click on it leaves the season.**
- Input: set Chromium's font size to "Very large" (24 px), and leave the zoom at 100%. In a window of 1280 by 720, open `/?season=10`, and click the middle of the Throw button.
- Right answer: the button can be seen, and the click throws. At the usual font size it does.
- What it did: the button lay behind Tue, Wed and Thu, with its label hidden, and no point that I tried on it took a click. The click opened Wednesday. The wide mesh was half covered too.
- "Next evening" has the same place. At 1366 by 650, after "Back to the pier", a click on its middle did nothing.
- Throw was also wholly covered at 1152, 1200 and 1366 wide, and mostly at 1440. With the "Large" font (20 px), it was mostly covered at 1152 and 1200.

**2. A new tab doesn't always open on what was chosen last.** This one does little harm.
- Input: with nothing saved, open `/` in tabs A and B. In B, start season 3. In A, click Friday. Open `/` in a new tab.
- Right answer: the week. README.md says that a new tab goes "to what was chosen last".
- What it did: it opened season 3.
- The other way round: reload A in place of clicking Friday. The new tab then opens Monday, though season 3 was the last thing chosen.

### For the owner to decide

I saw each of these. Nothing rules them out, but they could hurt a player.

- **Should a swipe or a pinch on the cove spend a season's throw?** At 390 by 800, the cove is over two fifths of the first screen, and the rest of the page is below it. An upward swipe of 0.4 seconds on it didn't scroll, but threw a bunched net 12 m. A pinch to zoom threw too. One such swipe cost 10 points as well, and a season has no replays.
- **Is it acceptable that a killed browser wins back throws?** README.md names this gap. I made four throws in season 10, over about 25 seconds, and killed Chromium. It reopened with 5 throws left, where it had had 1. I also saw its other gap, where two tabs that throw in the same instant spend one throw, but it took a script to time that.
- **Should damaged stars or bests go without a word?** With one bad entry in the saved stars, the page showed "0 of 7 suppers caught", though Monday's entry was sound. With the saved bests cut short, the next finished season started a new list. Neither gave a message, as a damaged season does. I made the damage by hand.
- **Should the board say that its figures are points?** After a first throw that kept 5 fish and left 4 throws, it read "Fish kept 115" and "Throws left 0". The word "points" isn't shown on it, so a player could take the evening to be over.
