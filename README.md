# One Throw of the Net

This is a game about casting a net, and it's played in a web page. You stand on a pier at sunset with a supper order to fill, and have five throws before the light goes. The net opens as it spins and closes as it sinks, while the fish bolt from its shadow and dive for the gap beneath.

You can play the week, whose seven suppers can each be caught in one throw. Or you can play a season, which is seven evenings in one cove, where tonight's catch changes tomorrow's.

## Catch some fish

You need Stet, and Node 22.15 or later. Stet's pages are experimental, and the game has been tried only in Chromium. Run this in the project's folder, and open http://127.0.0.1:8080.

    stet run --watch

Wednesday's flounder hardly stir from the sand, so you can take these steps at your own pace.

1. Click **Wed**, under "The week".
2. Press **3**, for the wide mesh.
3. Press the **left arrow** 12 times, and the **down arrow** once. Direction now reads "24° left", and Strength reads "7.8 m".
4. Press **D** 7 times. Spin now reads "a full circle", and the ring on the water is gold.
5. Press **T** to throw.

A few seconds later, the board shows flounder of 39 and 34 cm, and says "2 of 2 in the basket". It may have a passing fish too. The supper also needs three bream, so go back to the pier and aim just ahead of them.

## The rules

These add to the brief in SPEC.md.

### A throw

- **Press and hold on the water.** The place sets the direction and the strength, and holding winds up the spin. Let go to throw. A press of under a quarter of a second only aims.
- **Escape calls a wind-up off,** and so does letting go outside the picture. That costs no throw. The spin is put back, and the aim stays where it had got to.
- **A touch is called off in the same way if it's a swipe or a pinch.** It's a swipe if it moves more than 30 CSS pixels from where it came down within its first quarter of a second, and a pinch if a second finger comes down on the cove. No touch throws until all those fingers have lifted and you press again. The rule is for fingers alone, so the mouse, a pen, the keys and the Throw button work meanwhile. The cove never scrolls or zooms.
- **The sliders and the keys also set up a throw.** The arrows aim, A and D set the spin, 1 to 3 choose the mesh, and T throws.
- **Spin opens the net,** and too much snaps it back. A long throw needs less than a short one.
- **A fine mesh holds small fish,** but it sinks slowly, so more get out underneath.
- A fish that bolts as far as the shallows turns along them. To either side, and past the pier, it may leave the picture until it calms down.
- A haul is sorted for you, and released fish leave the cove for that evening.

### The week

Any day can be played at any time, and it always starts with the same fish. A supper earns three stars in one throw, two in two or three throws, and one otherwise. The browser saves each day's best as soon as the supper is in the net. It doesn't save an evening that's under way, so a reload or a click on another day drops that without asking.

### A season

You choose a season by a whole number from 1 to 9999. You're offered the lowest that you haven't finished, or 1 once you've finished them all. The number decides each evening's depth, routes and ordered kinds. An evening has five throws, with no promise that one will do, and it can't be replayed.

- **The cove opens with 43 fish,** evenly spaced in length: 11 sardines, 9 bream, 11 mullet, 6 flounder and 6 bass. Each keeps its number all season.
- **Overnight, a kept fish is gone for good.** A young one of its kind arrives, at the kind's shortest length and with the next unused number. A released fish swims again, but hasn't grown. The others grow 2 cm, up to their kind's longest.
- **An order names one kind** on evenings 1 and 2, two on 3 to 5, and three on 6 and 7. A line asks for 4 sardines, 3 bream, 3 mullet, 2 flounder or 2 bass. Its length is that of the fish at twice that count, longest first, but never under 12 cm. A kind with too few such fish is passed over. The ordered schools meet within reach every 24 seconds.
- **A kept fish earns its length in points,** and a released one costs 10. A filled order earns 50, and a throw bonus of 20 for each throw left. The total includes the evening so far.
- **A season is finished** once its seventh supper is caught, or that evening's fifth throw has left the hand. Its button then says "See results". Only a finished season sets a best for its number.

### Saving a season

- **A season is saved as you go.** A throw is spent once it leaves the hand, and it catches nothing if you leave before its weights meet the bottom, unless the Back button restores the page. A reload or a second tab doesn't win a throw back or score a fish twice, except as the last known limit says.
- A throw or a haul that the browser won't save doesn't count, and the page says so. So the week can be played without storage, but a season can't.
- **Every tab shares the one saved season.** A net in a hidden tab waits. One that lands after another tab has filled the order still catches fish, which are released and cost their 10. A tab can't tell whether another's net is still out, so after a fifth throw it offers "Next evening" at once, and pressing that leaves the other net with nothing.
- A saved season is damaged if it can't be read, or has a move that couldn't have been made. It's dropped, and the page says so, even if an address has started another in its place. The stars and the bests are saved apart from it, and outlast it.
- Unless its address names a season, a reload goes back to the week or the season, whichever its tab last played, and a new tab opens on whichever was last chosen. That can fail after the Back button, or with two tabs open, as the known faults say.

### Replacing a season

Starting a season, by its number or its address, replaces the saved one. A finished season goes without a question, and its best is saved if there's room. For an unfinished one, you're asked first. Until you give it up, the screen and the address stay on what you were playing.

**"Give it up" only ever replaces the season that its question names.** If another tab saves a different season while the question waits, the question names that one, even if it's finished. If none is left to lose, the new season starts. A tab that slept through the change replaces nothing when you answer, and asks again.

### The address

**The address names the season that's on the screen,** as in `/?season=10`, and is `/` in the week. It changes without a load or a step for the Back button. It carries the number alone, so a friend who opens it fishes the same cove from the start.

- **The saved season's address goes back to that season, and never changes it,** in any tab and even if it's finished. To start that season again, type its number.
- Another season's address starts that season, just as typing its number does.
- **An address with a bad number changes nothing that's saved.** The page opens as it would without the number, and says "That address names no season." That stays until you throw in that tab, or choose a season or a day, even the day that's already open.
- The first `season` counts, and one with no `=` is a bad number. Everything else after the path is taken off.

### The screen

- At the usual font size, a phone shows the cove, the throws left, the meshes, the order, and a season's evening and total together. Changing the day scrolls back to them.
- Fish in the water are drawn larger than life. On the board they're to scale with the ordered length, whose line runs through every row. A small screen has a smaller scale, and puts a kind that wasn't caught last.
- The board opens with its headline, its first row of fish, its buttons and a season's "Points" in sight. It hides no fish off to the side, and says "More below" for as long as there is.
- After a throw from the Throw button, putting the haul away gives the focus back to that button, or to the one in its place. A held Enter presses neither.
- A font of up to 24 px gets the layout of a smaller window, though the words in the two tables don't grow. From 360 pixels wide up, every control stays whole and the page never scrolls sideways, but you may have to scroll down the page or the board.

## What's proved

These rules must always hold, and `stet prove` shows that they do for every input.

In any evening:

- **A swimming fish is caught exactly when the weights meet the bottom, it's inside their ring, and it's too big for the mesh.** "Inside" goes by the middle of the fish, and "too big" means longer than the mesh's limit.
- That moment and that ring follow from the aim and the mesh that were thrown, so nothing steers a net that has left the hand. On every day's bottom, the ring is smaller than it landed, and still open.
- **Every fish is listed as swimming, kept or released, and none is counted twice.** No fish appears, vanishes or changes its kind or length, and one that's kept or released stays that way. The order and the depth never change.
- No fish is kept that's too short, wasn't ordered, or is over the order's count. None is released while the order still needs it, or while a shorter one of its kind is kept from the same haul. No order names a kind twice.
- A throw is taken exactly when the net is in hand, the order isn't filled, and fewer than five have been taken. It counts as one, though a season also has to save it.
- A haul is just the fish that left the water as the weights met the bottom, and it stays the same until it's put away. It's sorted by kind, longest first, with each fish there once and rightly called kept, short or spare.
- Each fish that was inside the ring at the splash and wasn't caught counts as one escape, and no other does. One that ends outside the ring "dived out under the weights" if it was below them when it last left. Any other that fits the mesh "slipped through the mesh", and one that's too big never counts as that.
- If the fish start short of the far shallows, 15 m out, none ever swims beyond them.
- A press of under a quarter of a second isn't a throw, and a longer one is, once its spin has begun to rise, unless it has been called off. Only a press that's marked as a finger's is ever taken for a swipe, and only in its first quarter of a second.
- Recording a day's result leaves its best as the fewer of that result and its earlier best, and changes no other day. A saved number below one counts as no result.

In any season, whatever is caught:

- **Every order can be filled from fish that are swimming as its evening starts, and that some mesh holds.** That says nothing of how many throws it takes. Only sardines are ever passed over, and another kind takes their place. The depth is from 1.6 to 2.6 m.
- **Every evening lists 43 fish, each number once, and a kept fish's number never comes back.** Each fish comes through the night as the rules say.
- **The total is exactly what the season's listed fish and its throws earned.** Each evening's points are carried over unchanged, and neither a throw nor a night adds any.
- No move takes back a throw or an evening, or changes a fish that has been landed that evening. Each haul needs a throw of its own. The next evening comes only once the order is filled or five throws are spent.
- A season is saved as its list of throws, hauls and nights. Reading the list gives the season just as its last move left it, and a move that's refused changes nothing.
- Recording a finished season leaves its number's best as the higher of its total and the earlier best, and changes no other. An unfinished one changes nothing. The number that's offered is the lowest with no best, if there is one.
- The page never starts a season without first checking whether the one that it means to replace may go.
- The address of the season that a tab takes to be saved is always accepted, and never starts a season in its place. No address or typed number is accepted unless its season is that one, or has just been started.

## What's only tested

Apart from the last two, the proofs are about the rules and not the page. No claim says what the page draws, saves or passes to the rules. So the rest of "The rules" is only tested, including the controls, the touch, saving, tabs, the question and the address. So is the following.

- The claims take the net's formulas, the number of throws and each mesh's limit from the code, so only tests check those.
- Fish stay between the surface and the sand, and never jump. One that's too big for the mesh stays under the net's roof, and crosses the ring only below the weights. The shallows lie beyond the longest throw, and short of the shore.
- If another tab plays while your net is out, the escapes are only tested, and a fish that it lands isn't one.
- Each of the week's suppers can be caught in one throw, at three frame rates, and seven recorded throws catch the very same fish. A simple player catches every supper of seasons 1, 2 and 3.
- The season's proofs rest on four tested things. A season is finished only once its seventh evening is over. Its haul is what the net caught, with the longest kept. Each legal move is accepted, unless its tab is behind. The evening that you play has the saved season's fish and throws.
- The page shows what the rules worked out, and pictures the right kinds of fish. The dotted ring and the weights are drawn on the ring that catches fish. The rest of the drawing is checked at a few pixels, and otherwise by eye.
- Each sound is asked for at its moment, and muting stops it and all that would follow. The speaker's output has been measured by hand, but nobody has listened to it.

## Known faults and limits

- **The Back button can restore a page just as it was left.** If you go to another page while a net is out, and then press Back, the net carries on and can catch fish, though the game's help says that it won't. A reload of a restored page can also open what its tab played later. To see that, open `/` and then `/?season=10`, press Back, and reload: Monday gives way to season 10.
- **With two tabs open, a new tab doesn't always open on what was chosen last.** Open `/` in tabs A and B, start season 3 in B, and click Friday in A. A new tab opens season 3. If you reload A in place of clicking Friday, a new tab opens the week.
- Another season's address replaces, without asking, a season whose very last net is still out, since that already counts as finished. So does a typed number. Its best is recorded without that haul.
- A best that full storage refuses is lost once another season starts.
- Damaged stars or bests are dropped without a word.
- A save that's edited by hand is trusted, if its moves are legal. So a friend's total can be forged.
- A browser has no lock on its storage, so if two tabs save within a few milliseconds, one's move can be lost. A browser that's killed can lose its last minute of saves. Either can win back a throw.

## The code

These commands check the game and build it.

    stet test           # needs Chromium
    stet test --scripts # also tries larger fonts and a busy page, and needs Python 3
    stet prove
    stet release        # writes the site to site/dist

The code is in site/src, and no file there imports another in a circle.

- **The rules have no vars or views.** Start with evening.stet for the catch, hand.stet for a press or a touch, and season.stet for a season.
- **The game's state is in six files, which can be read in this order.** saves.stet has what the browser keeps, and aiming.stet has the throw that's being set up. game.stet has what this tab is playing. address.stet reads and writes the address, request.stet decides whether a season may start, and revisit.stet notes what a reload or a new tab opens on.
- **The other files are the parts of the page,** which app.stet puts together. Each keeps what only it needs, such as whether its dialog is open. picture/ draws on the canvases, and speaker.stet makes the sounds. site/style.css lists the breakpoints.
- **Each file's tests are beside it.** They share rule_helpers.tests and page_helpers.tests. The scripts in test/ drive the built site in Chromium. The spec functions, the tests' plain models and the numbers in claims copy the code on purpose, so don't merge them with it.

Of Stet's parts, the page uses the look, icons, dialog, shortcuts and extra/data_table. It leaves out tabs, since arrowing along the days would abandon an evening; toasts, since a caption on the picture, such as the one about a bad address, stays for as long as it's true; and tooltips, since all that a tip could say about a fish is in the full list.
