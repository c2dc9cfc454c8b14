# One Cutter, One Giant Cookie

A tray of cookies has fused into one slab. They all came from the same cutter, turned or flipped, and each has its chocolate chip and its cherry in the same spots. Work out the cutter, and cut them apart.

It's a web page of HTML and SVG, written in Stet. Stet's pages are experimental, and this one has been tried only in Chromium.

    stet run --watch    # serves the page, and needs Node 22.15 or later
    stet test           # runs the tests, many of which need Chromium
    stet test --scripts # checks the colors and the layout too, and needs Python 3.10 or later
    stet prove          # proves the claims
    stet release        # writes the site to site/dist

## How to play

- **Cut** by clicking or dragging along the grid lines. Do it again to mend a cut.
- **Build the cutter** in the side panel, or by dragging out from a chip, which ices that cookie. If the cookie could lie more than one way, its stamp stays *open*, and shows a question mark.
- **Stamp** it on another chip with a click, and click again to turn or flip it. Every stamp follows the cutter as it changes. *Copy borders* puts the borders around one cookie into the cutter, and *Stamp others* stamps each chip where it fits only one way.
- **Hint** takes back a mistake, or makes one step and says why. If it has to look at the answer for that step, it says so.

There are four sizes, from 4 cookies of 4 squares to 14 of 7, each with an endless run of numbered trays. An address such as `?size=feast&tray=12` is the same puzzle for everyone. The browser keeps your work, and a cookie from each solved tray goes in your jar. *How to play* on the page lists the keys.

## The rules

1. All the pieces match exactly, toppings included, and cover the slab without overlap.
2. The cutter is one connected piece of at most seven squares, with one chip and one cherry.
3. The setter reveals just enough seams to leave one solution, and none that could be spared. A tray may have none.

Two solutions count as the same if they put every square in the same cookie. A slab is solved once its borders part it into just the cookies of a solution, even if one has a nick in it. A piece with a seam inside it is no cookie, and shows as burnt. A border is a seam, a cut, or a side of a stamp that's known to end there, in every one of its ways.

In the cutter, *Dough* means plain dough. So it's a mistake on the cherry's square, even before the cherry is placed.

## Repeats

Two trays are the *same puzzle* if one, as it is or turned or flipped, is the other cut into the same cookies, toppings and all. Their seams may differ. Sharing a cutter isn't enough, and nor is sharing a slab that's cut another way. A tray is a *repeat* if it isn't in your jar, has no work of yours on it, and is the same puzzle as a tray that is in your jar.

- ***Bake another tray*** gives the next tray that's neither solved nor a repeat, and **a size's button** gives the first.
- ***Next tray* and *Previous tray*** pass over repeats, and stop at a solved tray. If there are only repeats behind you, there's no *Previous tray*.
- Passing over a tray puts nothing in the jar.

These edges were left to the programmer:

- An address opens its own tray, even a repeat, and so does *Back*. A visit with no address still resumes the tray that was played last, or else Nibble no. 1.
- Any cut, mark or stamp is work. A tray has none once they've all been taken back, by hand, by *Undo* or by *Start over*. Saved work that the page sets aside, because it doesn't suit the slab, still keeps its tray from being passed over.
- A tray that's in the jar stays solved for these rules after *Start over*.
- The baker knows only about a thousand different Nibbles, so a player could solve them all. So that the page can't then search forever, a link that has passed over 1,000 repeats in a row offers the next tray, even if that's a repeat too.

## Open stamps

- **Icing** a bare chip keeps every way in which the cutter, plus the iced squares, would fit there and be no larger than a cookie. Ways that overrule *Not here* count only if there's no other. Icing that leaves no way is refused. With one way, the stamp is *settled*. With more it's *open*, and further icing narrows them. Copying a cut-out cookie counts as icing all of it.
- **An open stamp shows** its iced squares, and the squares and borders that all its ways share. Only those squares block other stamps. It's red if none of its ways fits. *Stamp it* lights those that do, and counts them.
- **An iced square waits** on its own cookie, unless all the stamp's ways put it in the same place in the cutter. A click takes it off.
- **A cookie that's iced whole never waits.** If it would, it settles in its first way, in *Stamp it*'s order. Each other stamp then takes every way that covers what it showed, toppings and all, if there is one.
- **A choice is free** if the ways differ only in how you hold the cutter: turning or flipping one into another leaves every mark, and every other stamp's set of ways, as it is. Then icing and *Copy borders* go by the first way, and the stamp keeps each way that gives the same result. Otherwise *Copy borders* copies only what holds in all its ways.
- **To settle** an open stamp, choose a way under *Stamp it*, or click its chip once it's picked, which takes its first way that fits. Its waiting squares join the cutter, or are dropped if that way doesn't fit.
- ***Stamp others* and hints** treat an open stamp as a bare chip that has only its own ways, and may settle it. A hint lifts it, as one stamp, only if it has no true way or a wrong waiting square, and says which.

These edges were left to the programmer:

- A way that stops fitting, through a cut, a mark or another stamp, is unlit but kept. It still limits what the stamp shows and what *Copy borders* copies, until icing on that cookie drops it.
- A way is tried against the other stamps as they're shown, and not as they'd grow with the new squares. One that puts a waiting square on *Not here* is unlit, unless all that fit do.
- A way that isn't one of the stamp's own is unlit too. It can still be chosen, which drops the waiting squares. To lift an open stamp, choose any way twice.
- The first click on an open stamp's chip only picks it, even if it's red. If none of its ways fits, the next drops its waiting squares, and turns it to a way that the cutter fits, its own first, or else lifts it.
- A square that the cutter covers in all of a stamp's ways doesn't wait, even if they cover it with different squares. A click on it clears the one that the first way puts there. Taking off a waiting square brings back no ways.
- If any move leaves a cookie with waiting squares whole and not red, that counts as icing it whole, in the same step of *Undo*. The move may grow the cutter, or end the cookie's being red. A save that already has such a cookie opens as it is, and settles at the next move that changes anything.
- A way's borders count its waiting squares, so it ends all round if they and the cutter make a whole cookie.
- A drag that's refused at its first step leaves an open stamp as it was, and gives a bare chip a stamp with every way that fits.
- If a stamp has both a wrong waiting square and no true way, the hint speaks of the square.
- On the keyboard, P picks a cookie without stamping it, so that Enter on a square beside it ices from a bare chip.

## On the screen

- The page never tells you to add to a cutter that has all its squares, be it right or wrong. If *Stamp others* finds that such a cutter fits every bare chip in more than one way, it changes nothing, and says to click a chip. A click on a square that it can't cover from any bare chip says to turn a stamp or change the cutter, and one on a square that only a loose piece of it covers says to click a chip.
- The message line never says that a right cutter doesn't fit. When a click, a drag or *Stamp others* can't put the cutter on a chip, the line goes by what's on the screen, and never by the answer. It blames the first of these that applies:
  1. another stamp, if the cutter would fit that chip with the other stamps lifted;
  2. a cut, if it would fit with those lifted and the cuts mended;
  3. the Dough, if the cutter has no cherry, and would then fit with a Dough square as the cherry;
  4. the cutter.

  On an open stamp, the first two go by its own ways, and after them the line says that none of its ways fits.
- When no way is lit under *Stamp it*, the label reads "Blocked on this chip" if another stamp or a cut gets the blame, and otherwise "Doesn't fit this chip".
- While any stamp is red, *Stamp others* changes nothing, leaves nothing to undo, and says to turn that stamp or change the cutter. This comes before all its other messages. It trusts a wrong stamp that fits.
- A refusal is true of what's on the screen. When a cookie has no room for a square, the line says that the cutter has all its squares only if the panel shows that too. Otherwise it blames the cookie's waiting icing, or else the icing of a drag that's still held. During a drag, the reason follows what the slab shows, and it goes if the drag is interrupted.
- A click on a seam does nothing, and a drag of a square or more is never taken for a click.
- Copying a cut-out cookie never takes a square from the cutter, and is refused if the cutter sticks out of it. *Copy borders* is also refused while a seam or a cut runs through the stamp, in every one of its ways.
- Hints take back as little as they can. The cutter may be held any way up, so they go by the way that leaves the fewest marks and stamps to take back, one each, and in a tie the fewest marks. Wrong cuts go first, then marks, and then stamps. If a mark is cleared while all the marks are right for another way up, the hint says that it doesn't suit the stamps, and not that it was wrong. If what a hint takes back lets a whole cookie settle, it does so even if it's wrong, and later hints go by the work as it then stands.
- A hint's reason is true of the work as it stands, taking the player's *Not here* marks as given. If a mark or a stamp leaves two different places for the cherry, the hint that picks one is a peek, even if both are the same distance from the chip.
- A message about one cookie goes when you pick another, by pointer or by key, and the line gives its usual advice. That includes any refusal of a move on that cookie. A hint and its rings stay until your next move, and so does a message about the whole slab or from the cutter's panel.
- A message about a move goes when another tab changes the same tray, and so do the steps of *Undo* and *Redo*. A move on another tray leaves them alone.
- *Start over* doesn't ask first. *Undo* brings the work back, but only until a reload or a change of tray.
- A save that can't be read isn't recovered. If any of it is damaged, the page starts with no work and an empty jar, and doesn't say so.
- Every button that can be pressed is easy to read, in light and dark mode and in the dialogs. Its words have a contrast of at least 4.5 to 1, or its icon 3 to 1. The squares of the cutter's grid are blank until they're marked.
- On a phone, a tablet or a laptop, the whole slab and the message line stay on the screen, uncovered, while any move is made. On an upright phone, they stick to the top and the controls scroll under them. Sideways, and in any wide window that's at most 640 pixels high, they fill the left and the controls scroll on the right. In a window over 832 by 640, only the side panel scrolls. Nothing scrolls sideways.
- That holds down to these sizes, in CSS pixels. A window under 480 wide counts as upright.

  | The browser's font | Upright | Sideways |
  |-|-|-|
  | 16, as usual | 320 by 380 | 480 by 220 |
  | Up to 24 | 390 by 664 | 667 by 331 |

  A long message may scroll inside its line only if the font is enlarged, or the window is both under 568 wide and under 320 high.
- With the usual font, the squares of Giant no. 3 are at least 8 pixels wide from 480 by 220, 11 from 534 by 265, 24 from 960 by 540 or upright from 360 by 640, and 43 from 1280 by 800. With a font up to 24, they're at least 11 from 667 by 331. A wider slab or a smaller window gets smaller squares, so that the slab stays whole.

## What's proved

The proofs cover the rules in site/src/rules. That the page calls them properly, and shows and saves what they return, is only tested. Below, *no mistake* means that your cuts, marks and stamps all agree with the solution. An open stamp agrees if its true way is one of its ways, and only its own squares wait.

**The puzzle**

- Every tray has just one solution. It keeps rules 1 and 2, and no seam runs through a cookie. This is checked on each tray as it's set, by a search that's proved to miss no other cutter or division.
- A slab counts as solved just when its borders part it into the solution's cookies: no two stick together, and none falls apart. Cutting around each cookie is always enough.
- Every cut and seam is a border, and with no stamps nothing else is. If you've made no mistake, no border runs through a cookie.

**The cutter**

- Your cutter always has its chip and at most seven squares, and no square is both in it and marked *Not here*.
- A mark is refused only if it's on the chip, is too far from it, or puts dough or the cherry in a full cutter. A refused mark changes nothing.
- An accepted mark changes only its own square, except that a cherry leaves its old one. But if it leaves a cookie with waiting squares whole and not red, they join the cutter too, even over *Not here*, and other stamps may reopen. That part is only tested.
- Turning or flipping the cutter keeps neighboring squares together, and each square of a stamp maps back to its own square of the cutter.

**Stamps**

- A way that's said to fit a chip puts each square on its own topping, waiting squares included. It crosses no seam, no cut and nothing that another stamp shows. A stamp with no such way is red. Working out what a stamp shows is only tested.
- After any move that changes the work, a cookie that's iced whole and isn't red has no waiting square. *Undo* and *Redo* just bring back earlier work. Telling that it's whole, and how its squares then join the cutter, are only tested.
- If you've made no mistake, no stamp is red, and a cookie's true way always fits. So where only one way fits, it's the right one.
- If you've made no mistake, icing a cookie's own squares is never refused on a bare chip or an open stamp. That it's never refused on a settled stamp, and that it makes no mistake, are only tested.
- The message line never says that a right cutter, or part of one, "doesn't fit on this chip". That holds whatever is stamped or cut, and even with Dough on the cherry's square. What it blames instead is only tested. The label under *Stamp it* can still read "Doesn't fit this chip", for that Dough or for an open stamp with no way left.
- When icing is refused, at a click or at a step of a drag, the cutter is said to have all its squares only if it has. A step of a drag blames waiting icing only if some waits on that cookie. That the other refusals are true is only tested.
- *Stamp others* changes nothing if a stamp is red, or a bare chip has no way that fits. Otherwise it settles just those bare chips and open stamps where one way fits. It changes no cut, and no mark except to match their waiting squares. If you've made no mistake, it's never refused and makes none. That the waiting squares do join the cutter, and what follows if that leaves another cookie whole and not red, are only tested.

**Links to other trays**

The page takes two trays for the same puzzle if they have the same *likeness*, which is a picture of their cookies. That this finds just the trays that are the same puzzle is only tested.

- A link passes over a tray that isn't in your jar only if it has no work on it, and has the likeness of one that is.
- *Next tray* and *Previous tray* never pass over a tray that's in your jar. *Bake another tray* and the sizes' buttons never stop at one, even if you've started it over.
- A link never stops at a repeat whose likeness and cutter match a tray of its size in your jar, unless it has already found 1,000 to pass over.

The proofs take it as given that `Division.divides` states rules 1 and 2, and that a cookie's size is the slab's squares divided by its chips. They say nothing about a call that panics, as one would with coordinates that overflow 64 bits.

## What's only tested

- That `Division.divides` says what the brief does, that the setter succeeds, and that every seam is needed. 51 trays are compared with a plain solver that knows nothing of cutters.
- That an address stays the same puzzle. 226 trays are pinned with their seams, including very large numbers. The page itself is checked at six addresses, and on a game in its saved form.
- That likenesses tell just which trays are the same puzzle. Every pair among the first hundred of each size is compared with a plain model, and so is each link from 200 trays, with random jars and work. That a link gives up only after 1,000 repeats *in a row* is tried with a smaller limit.
- That a full jar leaves the page quick. slow/full_jar.py solves a hundred trays of each size and times the page, and the gate doesn't run it. That jar adds about 0.3 seconds to opening, 0.1 to the move that solves a tray, and under 0.02 to any other. Opening slows as the jar grows, since the sizes' buttons bake each repeat that they pass over: with 500 different Nibbles it took over a second, and with 700 about four.
- That the page asks the proved checks about the right work, and shows and saves what they return. The check for a solved slab is also compared with the plain solver, on every way of cutting one small slab and on near misses in 25 trays.
- That the tally and the burnt piece agree with that check. This is tried on every rival that the seams rule out, in 64 trays.
- Icing, turning a stamp and copying borders, and that stamps draw all the borders that they should. On random work with no mistake, copying borders adds none, and icing a cookie's own squares keeps every mark.
- That icing true squares makes no mistake, turns no stamp red and takes no icing away. Each of the 120 trays numbered 1 to 30 is solved by icing out to every cherry and then the rest. In 744 games the squares come in a random order, most with *Stamp others*, copying and hints in between.
- That open stamps keep the rules above. Icing, free choices, whole cookies, borders and red stamps are compared with a plain model, and *Copy borders* with what each way would copy, on right and wrong work in 27 trays.
- That *Stamp others* is held up just when a stamp is drawn red, which is tried on random work in four trays.
- That the line blames the right thing when the cutter can't go on a chip. Clicks, drags and *Stamp others* are compared with a plain model, on spoiled work in four trays. On an open stamp it's tried only by example.
- That a refusal is true. Each reason for refusing a square or a cut-out cookie is checked on right and wrong work in 27 trays, and what's said of room is read beside the panel at each step of 60 random drags.
- That a message about one cookie goes when another is picked, which is tried after random moves on three trays.
- That no move leaves work which the page would set aside when it reads it back.
- That hints never make a wrong step, lead out of any mess, and give true reasons. A plain model tries every possibility behind each reason, in 976 games. A hint with new words fails that test until site/src/rules/reasons.tests can check it.
- That hints take back no more than they must. What they take is counted in 360 games whose cutter and stamps are muddled, in 240 with open stamps, and in generated messes, and compared with what each way up would need. If a whole cookie settles on the way, the count starts again.
- All that the page draws and does: the pointer, touch, keys, undo, saving and a second tab.
- That no message asks you to add to a whole cutter, which is tried with random cutters, in one piece or several, and random stamps and moves on 16 trays, and with the hints of 192 games. What copying says of the cutter is checked on random work too.
- That the buttons can be read. A page test can't see colors, so test/buttons.py reads them from screenshots of each screen.
- That the slab and the message line stay in sight. Moves are made in some twenty sizes of window. test/in_sight.py scrolls to the controls and measures every message in some 450 more, with a mouse and with touch, and with the font at 16, 20 and 24.

## The code

| In site/src | |
|-|-|
| rules/division, cutter, slab, pose, grid | The rules, and their geometry |
| rules/rivals, rival_proofs, puzzle | The search for other solutions, its proof, and the setter |
| rules/baker, tray | Inventing slabs. A change here, or in which seams the setter picks, changes what links and saved games mean |
| rules/work, sketch, stamp, moves, pieces, diary | What the player has done, and whether it's right |
| rules/piece_proofs, stamp_proofs | What "cut out" and "no mistake" mean, and the lemmas about them |
| rules/likeness, repeats, repeat_proofs | Which trays are the same puzzle, and where links lead |
| rules/deduction, hints | Hints |
| game, hand, knife, stamping, cursor | The page's state, and its gestures |
| art/ and the rest | The views |

It uses Stet's look, icons, dialog, tooltips, shortcuts and extra/undo. It leaves out tabs, since the sizes are links with addresses of their own, and toasts, since a hint has to stay by the slab until the next move.
