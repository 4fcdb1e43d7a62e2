# One Throw of the Net

A cast-net game on a 2D canvas. You stand on a small pier at sunset with a supper order to fill, and five throws before the light goes. The net flares with its spin, lands, and draws inward as it sinks, while the fish bolt from its shadow and dive for the gap beneath. The week has seven suppers, and each can be caught in one throw. A season is seven evenings in one cove, where tonight's catch changes tomorrow's.

It's written in Stet, whose pages are experimental. It has been tried only in Chromium.

    stet run --watch    # serves it at http://127.0.0.1:8080
    stet test           # needs Node 22.15 or later, and Chromium
    stet test --scripts # also tries larger fonts and a busy page, and needs Python 3
    stet prove
    stet release        # writes the site to site/dist

## How to play

- **Press and hold on the water,** just ahead of the fish. The place sets direction and strength, and holding winds up the spin. Let go when the ring turns gold. A quick click only aims. Escape, or letting go outside the picture, calls the throw off.
- **A touch is called off,** as by Escape, if it moves more than 30 CSS pixels from where it came down within its first quarter of a second, or if a second finger comes down on the cove while it's held. That costs no throw, and no touch throws until all those fingers have lifted and you press again. A finger that's held first and moved later still aims and throws. The cove doesn't scroll or zoom.
- **Or use the sliders, or the keys:** the arrows aim, A and D set the spin, 1 to 3 choose the mesh, and T throws.
- **Spin** opens the net, and too much snaps it back. A long throw needs less than a short one.
- **A fine mesh** holds small fish but sinks slowly, so more get out underneath.

In the week, a supper earns three stars in one throw, two in two or three throws, and one otherwise. The browser saves each day's best, but not an evening that's under way. Any day can be played at any time, and it always starts with the same fish.

## A season

Choose one by a whole number from 1 to 9999. You're offered the lowest that you haven't finished, and asked before an unfinished one is replaced. The number decides each evening's depth (1.6 to 2.6 m), routes and ordered kinds. There are five throws an evening, as in the week, but no promise that one will do, and no replays.

- **The cove** opens with 43 fish, evenly spaced in length: 11 sardines, 9 bream, 11 mullet, 6 flounder and 6 bass. Each keeps its number all season.
- **Overnight,** a kept fish is gone for good, and a young one of its kind arrives, at the kind's shortest length and with the next unused number. A released fish swims again, but hasn't grown. The others grow 2 cm, up to their kind's longest.
- **Orders** name one kind on evenings 1 and 2, two on 3 to 5, and three on 6 and 7. A line asks for 4 sardines, 3 bream, 3 mullet, 2 flounder or 2 bass. Its length is that of the fish at twice that count, longest first, but never under 12 cm. A kind with too few such fish is passed over. The ordered schools meet within reach every 24 seconds.
- **Points.** A kept fish earns its length, and a released one costs 10. A filled order earns 50, and a throw bonus of 20 for each throw left. Only a finished season sets a best for its number.
- **"Give it up" only ever replaces the season that its question names.** If another tab replaces the saved season while the question waits, it names the one that's now saved.
- **It's saved as you go,** and two tabs share it. A throw is spent once it leaves the hand, and catches nothing if you leave before its weights meet the bottom. A saved season that's damaged is dropped, without harm to the week's stars.

### Sending one to a friend

- **The address names the season that's on the screen,** as in `/?season=10`, and is `/` in the week. It carries the number alone, and changes without a load or a step for the Back button.
- **Opening such an address starts that season,** just as typing its number does. So it asks before it replaces an unfinished season of another number, and replaces a finished one without asking, keeping its best. Anything else after the `?` is ignored.
- **Opening or reloading the saved season's address never changes that season,** but goes back to it, finished or not, in any tab. A finished one opens on evening 7, with its total and "See results". To start it again, type its number.
- **An address with a bad number changes nothing that's saved.** The page opens as it would without it, puts the address right, and says "That address names no season." until you throw, or choose a day or a season.

## The rules, and what's proved

These are proved, in the rules' files in site/src.

- **A swimming fish is caught exactly when the weights meet the bottom, it's inside their ring, and it's too big for the mesh.** "Inside" goes by the middle of the fish, and "too big" means longer than the mesh's limit.
- That moment, and the ring's place and size, follow from the aim and the mesh that were thrown. Nothing steers a net that has left the hand. On every day's bottom, the ring is smaller than it landed, and still open.
- **Every fish is listed as swimming, kept or released, and none is counted twice.** The three lists add up to all the fish. During an evening no fish appears, vanishes or changes its kind or length, one that's kept or released stays that way, and the order and the depth stay the same.
- No fish is kept that's too short, wasn't ordered, or is over the order's count. None is released while the order still needs it, or while a shorter one of its kind is kept from the same haul. No order names a kind twice.
- A throw is taken exactly when the net is in hand, the order isn't filled, and fewer than five have been taken. It counts as one. (A season also has to save it, as below.)
- A haul is just the fish that left the water as the weights met the bottom, and it stays the same until it's put away. It's sorted into kinds, with each fish there once, longest first, and rightly called kept, short or spare.
- Each fish that was inside the ring at the splash and wasn't caught counts as one escape, and no other fish does. If another tab plays while the net is out, the escapes are only tested, and a fish that it lands isn't one.
- **An escape is told by the way that the fish went.** One that ends outside the ring "dived out under the weights" if it was below them when it last left, whatever its size. Any other that fits the mesh "slipped through the mesh", even if it's still inside the ring. One that's too big for the mesh is never counted as slipping through. That it really can't is only tested.
- Recording a result leaves the day's best as the fewer of that result and its earlier best, and changes no other day. A saved number below one counts as no result.
- If the fish start short of the far shallows, 15 m out, none ever swims beyond them.
- A press of under a quarter of a second, by the times of its own events, isn't a throw. A longer one is, once its spin has begun to rise, unless it has been called off. A press that isn't marked as a finger's is never taken for a swipe, and nor is a move after the first quarter of a second. Telling a finger from a mouse is only tested.

These are proved of a season, whatever its number and whatever is caught.

- **Every order can be filled from fish that are swimming as its evening starts, and that some mesh holds.** That's about there being enough such fish, and not about the throws that it takes. Only sardines are ever passed over, and another kind takes their place. The depth is from 1.6 to 2.6 m.
- **Every evening lists 43 fish, each number once, and a kept fish's number never comes back.** Each fish comes through the night as described above.
- **The total is exactly what the season's fish and throws earned.** An evening's points come from its fish, and from the order and the throws left once that's filled. They're carried over unchanged, and neither a throw nor a night adds any. How the board and the results break them down is only tested.
- No move takes back a throw or an evening, or changes a fish that has been landed that evening. Each haul needs a throw of its own. The next evening comes only once the order is filled or five throws are spent.
- A season is saved as its list of moves: throws, hauls and nights. Reading the list gives the season just as its last move left it, and a move that's refused changes nothing.
- Recording a finished season leaves its number's best as the higher of its total and the earlier best, and changes no other. An unfinished one changes nothing. The number that's offered is the lowest with no best, if there is one.
- An address never starts a season in place of the one that its tab takes to be saved, if that has the same number, finished or not. It's judged to lead back to that season exactly when it has its number. Reading the address and the newest save, and showing the season, are only tested.
- The page never starts a season without first checking whether the one that it means to replace may go. That the check asks you about an unfinished season, by its number, is only tested. So is starting nothing if another season has been saved in its place.

The season's rules rest on four things that are only tested.

- That a season counts as finished only once its seventh evening is over. Bests and the question about replacing both go by that.
- That a season's haul is the fish that the net caught, and that the longest are kept, as in the week. The total is proved for whatever is listed as kept and released.
- That each move that the rules allow is accepted, unless it comes late, from a tab that's still on an earlier evening or on a season that has been replaced.
- That the evening you play has the saved season's fish and throws left.

Apart from the two checks before a season starts, the proofs cover the rules and not the page. No claim says what a view or a canvas draws, or what game.stet passes to the rules. The rule of the catch also takes each fish's place as it finds it, and shares some formulas with the code. So these are only tested.

- The formulas for the throw's bearing and time in the air, how far it opens, how fast it sinks and closes, and the distance between two places. Also the number of throws and each mesh's limit, which the claims take from the code.
- How fish school, bolt and dive. That includes their staying between the surface and the sand, and never jumping from place to place. One that's too big for the mesh stays under the net's roof, and crosses the ring only below the weights.
- That seven recorded throws still catch the very same fish.
- That the far shallows lie beyond the longest throw, and short of the shore that's drawn.
- That an evening starts with its day's fish, short of the shallows, and that each supper can be caught in one throw, at three frame rates.
- The cove's opening lengths, and each order's number of lines, counts, lengths and dish. Whole seasons of random hauls are compared with a plain model.
- That the ordered schools' routes meet within reach every 24 seconds, and that a simple player catches all seven suppers of seasons 1, 2 and 3.
- **That no reload or second tab wins back a throw, or scores a fish twice.** The moves are proved, but saving each one as it's made, and following another tab's, are only tested. So are dropping a damaged season, refusing a bad number, asking before a season is replaced, and when a best is saved.
- **That the address names the season that's on the screen, and none in the week,** and adds no step for the Back button.
- **That a season is the same by its address as when its number is typed.** Both start it by the same code, and one throw's catch and the screen are compared for two numbers.
- **That an address with a bad number changes nothing that's saved,** and that a phone shows its message until a throw or a choice.
- That the board's points, the total and the results show what the rules worked out, that the word "Points" is in sight by the board's figures, and that a phone shows the evening's number and the total with all that a throw needs.
- That the pointer, touch, keys and sliders set the throw that's made.
- **That a swipe or a second finger calls a touch off, and that this costs no throw.** Drawn gestures of up to three fingers are compared with the rule, and test/touch.py swipes a page that has stalled.
- That after a throw from the Throw button, putting the haul away leaves the focus on that button, or on "Start again" in its place, and that a held Enter presses neither.
- That a caught supper is saved as soon as it's in the net, with the throws that it took, even with two tabs playing, and the stars that this earns.
- That the board, its sentence about the haul, the order and the lists show what the rules worked out, and picture the right kinds of fish.
- That the board opens with its headline, its first row of fish and its buttons whole, hides no fish off to the side, and says "More below" for as long as there is. That's tried with four hauls, on six screens from 360 by 640 up, at the usual font size. With a larger font, a phone may have to scroll the board to see its first row.
- That on every day a phone shows the cove, the throws left, the meshes and each line of the order together. That's tried at 844 by 390, 667 by 375, 390 by 800 and 360 by 640.
- That with the browser's font at any size from 16 to 24 px, in a window from 360 wide up, each slider, each mesh and the main button is whole and uncovered, and takes its own click. You may have to scroll down, but the page never scrolls sideways. test/fonts.py tries that in eight usual windows and some 300 drawn ones.
- That the dotted ring, and the weights in the water, are drawn on the ring that catches fish. The rest of the drawing is checked at a few pixels, and otherwise by eye.
- That each sound is asked for at its moment, and that muting stops the one that's playing and all that would follow.

No test hears what speaker.stet makes of those requests. Its output has been measured by hand in Chromium, with and without muting, but nobody has listened to it.

## Choices where the brief is silent

- Leaving one of the week's evenings doesn't ask first, and one that's under way isn't saved, since it's only five throws. A click on another day, or a reload, drops it at once.
- The rule for a touch is about fingers alone. A pen counts as a mouse, and the mouse, the keys and the Throw button work while a finger that was called off is still down. As after Escape, the spin is put back, and the aim stays where it had got to.
- A haul is sorted for you. Released fish leave the cove, so they can't be caught again that evening.
- A fish that bolts as far as the shallows turns along them. To either side, and past the pier, it may leave the picture until it calms down.
- Changing the day scrolls back to the top, where the cove and the new order are.
- A larger font gets the layout of a smaller window. The words in the two tables, of fish and of results, stay at the size that fits their columns.
- Fish in the water are drawn larger than life. On the board they're to scale with the ordered length, whose line runs through every row. The scale is smaller on a small screen, where a kind that wasn't caught also goes last, so that the board opens on fish.

For a season:

- On the seventh evening the button says "See results", since there's no next evening. The total on the first screen includes the evening so far.
- A throw or a haul that the browser won't save doesn't count, and the page says so, since a reload would undo it. So a season can't be played without storage, though the week can.
- A tab can't tell whether another's net is still out, or was cut off. So after a fifth throw it offers "Next evening" at once, and pressing that leaves the other net with nothing. A net in a hidden tab waits. One that lands after another tab has filled the order still catches fish, which are released and cost their 10.
- Once the question about replacing a season is open, it names whichever season another tab saves, even a finished one. If none is left to lose, the new one starts. A tab that slept through the change replaces nothing when you answer, and asks again.
- A reload goes back to what its own tab was playing, and a new tab to what was chosen last, unless its address names a season.
- A save is damaged if it can't be read, or has a move that couldn't have been made. The page says that it was dropped. Bests are saved apart from it, and outlast it.
- A browser has no lock on its storage, so if two tabs save within a few milliseconds, one's move can be lost. A browser that's killed can lose its last minute of saves.
- Once all 9999 are finished, season 1 is offered.

For an address:

- While the page asks about replacing a season, and after "Keep it", the screen and the address are as they'd have been without the number. If another tab changes the saved season meanwhile, the question follows it.
- An address starts its season in place of a damaged one, and the page still says that one was dropped.
- The first `season` counts, and one with no `=` is empty. All else after the path is taken off the address, in the week too.
- A click on the day that's already open counts as choosing it, and puts away the message about a bad number. Another tab's moves don't.

## Known faults

REVIEWS.md has the steps for each.

- A page that the Back button restores carries on with a net that was out, and a reload may then open what its tab played later, unless its address names a season.
- With two tabs open, a new tab doesn't always open on what was chosen last.

## The code

In site/src, the rules have no vars or views: fish, order, ledger, space, aim, windup, net, swimming, plan, week, evening, haul and progress, and for a season, stock, kitchen, almanac, score, season, logbook, bests and link. game.stet has the game's state, saves.stet what the browser keeps of seasons, address.stet reads and writes the page's address, request.stet starts the season that's typed or opened, picture/ draws on the canvases, speaker.stet makes the sounds, and the other files are the parts of the page. The scripts in test/ drive the built site in Chromium, for what a page test can't set up.

Of Stet's parts it uses the look, icons, dialog, shortcuts and extra/data_table. It leaves out tabs, since arrowing along the days would abandon an evening; toasts, since a caption on the picture, such as the one about a bad address, stays for as long as it's true; and tooltips, since all that a tip could say about a fish is in the full list.
