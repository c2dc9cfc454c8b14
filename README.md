# One Cutter, One Giant Cookie

This is a puzzle that you play in a web page. A tray of cookies has fused into one slab. They all came from the same cutter, turned or flipped, and each has its chocolate chip and its cherry in the same spots. Your job is to work out the cutter, and cut the cookies apart.

There are four sizes, from a Nibble with 4 cookies of 4 squares, through Snack and Feast, to a Giant with 14 of 7. Each has an endless run of numbered trays. The browser keeps your work, and a cookie from each solved tray goes in your jar.

## Running it

The page is HTML and SVG, written in Stet. Stet's pages are experimental, and this one has been tried only in Chromium.

    stet run --watch    # serves the page at http://127.0.0.1:8080, and needs Node 22.15 or later
    stet test           # runs the tests, many of which need Chromium
    stet test --scripts # checks the colors and the layout too, and needs Python 3.10 or later
    stet prove          # proves the claims
    stet release        # writes the site to site/dist

## Solving a tray

You can solve any tray just by cutting. Click or drag along the grid lines to make a *cut*, and do it again to mend one. A dark, dotted line is a *seam*, which is a true border that the puzzle gives you.

It's usually easier to build up the cutter, and let the page draw the borders. That takes four words.

- A **chip** is the chocolate chip in a cookie. Each cookie has just one, so a click on a chip *picks* its cookie.
- A **way** is one of the eight ways that the cutter can lie on a chip, turned or flipped.
- A **stamp** is your cutter laid on a chip, and it follows the cutter as that changes. A stamp is *settled* if it has one way, and *open* if it still has several. A chip with no stamp is *bare*.
- **Icing** is the color that shows which squares a stamp covers. You ice more squares by dragging out from a chip, and that adds them to the cutter.

The side panel shows the cutter, where you can also *mark* a square as *Dough*, *Cherry* or *Not here*. Below it, *Stamp it* shows the eight ways for the picked chip. *Hint* helps if you're stuck, and *How to play* lists the keys.

### An example

Open `/?size=nibble&tray=1`. Its slab is on the left, with `o` for a chip and `*` for a cherry, and its four cookies are on the right. A square is written as (column, row).

        0 1 2 3 4 5        0 1 2 3 4 5
    0     . o * .      0     A A A B
    1   . . * o . .    1   C A B B B D
    2   . o * * o .    2   C C C D D D

1. Guess that each cherry is next to its chip, and drag from the chip at (1,2) to the cherry at (2,2). The cutter now has "2 of 4 squares". Two squares look the same if they're flipped, so the stamp is open, and shows a question mark.
2. No other cookie could take the squares at the far left, so drag from (1,2) through (0,2) to (0,1). The cutter has "4 of 4 squares", the stamp settles, and the tally reads "1 of 4 cut out".
3. Press *Stamp others*. The cutter fits each of the other chips in only one way, so all three are stamped, and the message line reads "Every cookie matches, toppings and all."

## What's proved, and what's only tested

Stet proves claims about the code in site/src/rules, for every input. That the page calls this code properly, and shows and saves what it returns, is only tested. Below, *no mistake* means that your cuts, marks and stamps all agree with the solution. An open stamp agrees if it has its true way, and only its own squares *wait* on it to join the cutter. [The rules](#the-rules) explain the other terms.

### Proved

**The puzzle**

- Every tray has just one solution, which keeps the puzzle's first two rules and has no seam through a cookie. This is checked on each tray as it's set, by a search that's proved to miss no other cutter or division.
- A slab counts as solved just when its borders part it into the solution's cookies. Cutting around each cookie is always enough.
- Every cut and seam is a border, and with no stamps nothing else is. If you've made no mistake, no border runs through a cookie.

**The cutter**

- Your cutter always has its chip and at most seven squares, and no square is both in it and marked *Not here*.
- A mark is refused only if it's on the chip, is too far from it, or puts dough or the cherry in a full cutter. A refused mark changes nothing. Any other changes only its own square, except that a cherry leaves its old one. If it leaves a cookie whole, that cookie's waiting squares may join too, which is only tested.
- Turning or flipping the cutter keeps neighboring squares together, and each square of a stamp maps back to its own square of the cutter.

**Stamps and icing**

- A way that's said to fit puts each square on its own topping, waiting squares included. It crosses no seam, no cut and nothing that another stamp shows. A stamp with no such way is red. Working out what a stamp shows is only tested.
- If you've made no mistake, no stamp is red, and a cookie's true way always fits. Icing a cookie's own squares is then never refused on a bare chip or an open stamp. That the same holds on a settled stamp is only tested.
- After any move that changes the work, other than *Undo* and *Redo*, no square waits on a cookie that's whole and isn't red. Telling that it's whole, and how its squares join the cutter, are only tested.
- *Stamp others* changes nothing if a stamp is red, or a bare chip has no way that fits. Otherwise it settles just the chips where one way fits, and changes no cut, and no mark except to match their waiting squares. If you've made no mistake, it's never refused and makes none. That the waiting squares do join the cutter, and what follows if they make another cookie whole, are only tested.

**Messages**

- The message line never says that a right cutter, or part of one, "doesn't fit on this chip", even with Dough on the cherry's square. What it blames instead is only tested, and the label under *Stamp it* isn't covered.
- When a click or a step of a drag can't ice a square, the cutter is said to have all its squares only if it has. A step of a drag blames waiting icing only if some waits on that cookie. That the other refusals are true is only tested.

**Links to other trays**

The page compares trays by their *likeness*, which is a picture of their cookies. That this finds just the trays that are the same puzzle is only tested.

- A link passes over a tray that isn't in your jar only if it has no work on it, and has the likeness of one that is.
- *Next tray* and *Previous tray* never pass over a tray that's in your jar, and the other links never stop at one.
- A link never stops at a repeat whose likeness and cutter match a tray of its size in your jar, unless it has already found 1,000 to pass over.

The proofs take it as given that `Division.divides` states the puzzle's first two rules, and that a cookie's size is the slab's squares divided by its chips. They say nothing about a call that panics, as one would with coordinates that overflow 64 bits.

### Only tested

Every other rule is only tested, often against a slow, plain model that's written apart from the code.

- **Trays.** A plain solver checks the answer and the need for each seam on 51 trays, and the tally and the burnt piece on 64. Another test pins 226 trays, so that their addresses stay the same puzzles.
- **Icing, stamps and copying.** These and their refusals are compared with a plain model on right and wrong work in 27 trays. In 864 games, icing true squares makes no mistake, turns no stamp red and takes no icing away.
- **Hints.** A plain model tries every possibility behind each reason in 976 games, and 600 more check that hints take back no more than they must.
- **Links.** Likenesses are compared with a plain model on every pair of the first hundred trays of each size, and so is each link from 200 trays.
- **The page.** Its pointer, touch, keys, messages, undo and saving are tried by example and with random moves. test/buttons.py reads the buttons' colors from screenshots, and test/in_sight.py measures the slab and all 52 messages in some 550 windows.
- **Speed.** slow/full_jar.py, which is run by hand, solves a hundred trays of each size. Depending on the machine, that jar adds 0.3 to 0.7 seconds to opening the page, up to 0.2 to the move that solves a tray, and under 0.05 to any other. Opening slows as the jar grows, and took about four seconds with 700 different Nibbles.

## The rules

### The puzzle

1. All the pieces match exactly, toppings included, and cover the slab without overlap.
2. The cutter is one connected piece of at most seven squares, with one chip and one cherry.
3. The setter reveals just enough seams to leave one solution, and none that could be spared. A tray may have none.

Two solutions count as the same if they put every square in the same cookie. A *border* is a seam, a cut, or a side where a stamp is known to end in every one of its ways, counting its waiting squares. A slab is solved once its borders part it into just the cookies of the solution, even if one has a *nick*, which is a cut that parts nothing. A piece with a seam inside it is no cookie, and shows as burnt.

*Dough* means plain dough, so it's a mistake on the cherry's square, even before the cherry is placed. A click on a seam does nothing, and a drag of a square or more is never taken for a click.

### Stamps

- A click on a bare chip stamps it. Once a settled stamp is picked, or if it's red, a click turns it to the next way that fits, or lifts it after the last.
- A stamp shows its iced squares, and the squares and borders that all its ways share. Only those squares block other stamps, so a way is tried against the others as they're shown, and not as they'd grow. A stamp is *red* if none of its ways fits.
- *Stamp it* lights the ways that fit, and counts them. On an open stamp, it lights only the stamp's own. A way that stops fitting is unlit but kept, and limits what the stamp shows and copies until icing on that cookie drops it.
- Choosing a way settles the stamp, and choosing it again lifts it. The waiting squares join the cutter if that way is lit, and are dropped if it isn't.
- The first click on an open stamp's chip only picks it, even if it's red. The next settles it in its first way that fits. If none does, it drops its waiting squares, and turns to a way that the cutter fits, its own first, or else is lifted.
- *Stamp others* settles each bare chip or open stamp where only one way fits, and trusts a wrong stamp that fits. While any stamp is red, it changes nothing, leaves nothing to undo, and says to turn that stamp or change the cutter, ahead of all its other messages.

### Icing

- Icing a bare chip or an open stamp keeps each of its ways in which the cutter and the iced squares would fit, and be no larger than a cookie. A way that puts an iced square on *Not here* counts only if there's no other. Icing that leaves no way is refused.
- A drag that's refused at its first step leaves an open stamp as it was, and gives a bare chip a stamp with every way that fits.
- An iced square joins the cutter if all the stamp's ways give it the same place there. Otherwise it *waits* on its own cookie, unless the cutter already covers it in every way.
- A choice of way is *free* if the ways differ only in how you hold the cutter, so that turning one into another leaves every mark, and every other stamp's set of ways, as it is. Then the squares join by the first way, in *Stamp it*'s order, and the stamp keeps each way that gives the same result.
- No square waits on a cookie that's *whole*, with all its squares iced, unless it's red. If a move would leave one waiting there, the cookie settles in its first way that fits, in the same step of *Undo*, and its squares join the cutter, even over *Not here*. Each other stamp then takes every way that covers what it showed, toppings and all, if there is one. An old save with such a cookie opens as it is, and settles at the next move that changes anything.
- A click on a waiting square takes it off, and brings back no ways. A click on other icing clears the square of the cutter that the stamp's first way puts there. If two stamps show a square, one that it waits on goes first.
- On the keyboard, P picks a chip without stamping it, so that Enter on a square beside it ices from a bare chip.

### Copying

- A click on the bare chip of a cookie that you've cut out copies it into the cutter, which counts as icing all of it. That never takes a square away, and is refused if the cutter sticks out of the cookie, or the cookie has a nick.
- *Copy borders* puts the borders around the picked cookie into the cutter. On an open stamp it copies only what holds in all its ways, unless the choice is free, when it goes by the first way as icing does. It's refused while a seam or a cut runs through the stamp in every one of its ways.

### Hints

- A hint takes back a mistake, or else makes one step and says why. Like *Stamp others*, it may settle an open stamp in one of its own ways.
- Hints take back as little as they can. The cutter may be held any way up, so they go by the one that leaves the fewest marks and stamps to take back, counting one for each, and in a tie the fewest marks. Wrong cuts go first, then marks, and then stamps.
- If a mark is cleared while all the marks are right for another way up, the hint says that it doesn't suit the stamps, and not that it was wrong.
- An open stamp is lifted only if it has a wrong waiting square or no true way. The hint says which, and speaks of the square if it has both.
- What a hint takes back may let a whole cookie settle, even a wrong one. Later hints go by the work as it then stands.
- A hint's reason is true of the work as it stands, taking your *Not here* marks as given. A hint that has to look at the answer says that it's a peek. Choosing between two different places for the cherry is a peek, even if both are the same distance from the chip.

### Messages

- A refusal goes by what's on the screen, and never by the answer. During a drag it follows what the slab shows, and it goes if the drag is interrupted.
- When the cutter can't go on a chip, the line blames the first of these that applies:
  1. another stamp, if the cutter would fit with the other stamps lifted;
  2. a cut, if it would fit with those lifted and the cuts mended;
  3. the Dough, if the cutter has no cherry, and would then fit with a Dough square as the cherry;
  4. the cutter.

  On an open stamp, the first two go by its own ways, and after them the line says that none of its ways fits. The label under *Stamp it* reads "Blocked on this chip" for the first two, and otherwise "Doesn't fit this chip".
- When a cookie has no room for a square, the line says that the cutter has all its squares only if the panel shows that too. Otherwise it blames the cookie's waiting icing, or else the icing of a drag that's still held.
- The page never tells you to add to a cutter that has all its squares, be it right or wrong. It says to click a chip if *Stamp others* finds several ways on every bare chip, or if you click a square that only a loose piece of that cutter could cover. If no bare chip could cover the square, it says to turn a stamp or change the cutter.
- A message about one cookie, including any refusal of a move on it, gives way to the usual advice when you pick another, by pointer or by key. A hint and its rings stay until your next move, and so does a message about the whole slab or from the cutter's panel.

### Trays and repeats

An address such as `?size=feast&tray=12` is the same puzzle for everyone. It always opens its own tray, and so does *Back*. A visit with no address resumes the tray that was played last, or else Nibble no. 1.

Two trays are the *same puzzle* if one, as it is or turned or flipped, is the other cut into the same cookies, toppings and all. Their seams may differ, but it isn't enough to share a cutter or a slab. A tray is a *repeat* if it isn't in your jar, has no work on it, and is the same puzzle as one that is in your jar.

- *Bake another tray* gives the next tray that's neither solved nor a repeat, and a size's button gives the first.
- *Next tray* and *Previous tray* pass over repeats, and stop at a solved tray. If there are only repeats behind you, there's no *Previous tray*.
- Passing over a tray puts nothing in the jar, and a tray in the jar stays solved after *Start over*.
- Any cut, mark or stamp is work, until it's taken back. Saved work counts even if the page has set it aside because it doesn't suit the slab.
- There are only about a thousand different Nibbles, so a link that has passed over 1,000 repeats in a row offers the next tray, even if that's a repeat too.

### Undo and saving

- *Undo* and *Redo* bring work back just as it was, but only until a reload or a change of tray. *Start over* doesn't ask first, and can be undone.
- When another tab changes the same tray, the steps of *Undo* and *Redo* go, and so does any message about a move. A move on another tray leaves them alone.
- If any of a save is damaged, the page starts with no work and an empty jar, and doesn't say so.

### The screen

The whole slab and the message line stay on the screen, uncovered, while any move is made, and nothing scrolls sideways. A window gets one of three layouts. These sizes are in CSS pixels, with the browser's usual font of 16.

| Layout | The window | What it shows |
|-|-|-|
| Large | is over 832 wide and over 640 high | The panel is beside the slab, and only the panel scrolls. |
| Sideways | is any other that's wider than it's high, and at least 480 wide | The slab and the line fill the left, and the controls scroll on the right. |
| Upright | is any other | The slab and the line stick to the top, and the controls scroll under them. |

- The subtitle, and the words on *Hint* and *How to play*, are hidden in the sideways layout, and in an upright window up to 768 wide.
- Everything stays in sight down to 320 by 380 upright, and 480 by 220 sideways. With a font up to 24, those limits are 390 by 664 and 667 by 331.
- A long message may scroll inside its line only if the font is enlarged, or the window is both under 568 wide and under 320 high.
- The squares of Giant no. 3 are at least 8 pixels wide from 480 by 220, 11 from 534 by 265, 24 from 960 by 540 or upright from 360 by 640, and 43 from 1280 by 800. With a font up to 24, they're at least 11 from 667 by 331. A wider slab or a smaller window gets smaller squares.
- On every button that can be pressed, in light and dark mode, the words have a contrast of at least 4.5 to 1, or the icon 3 to 1. The squares of the cutter's grid are blank until they're marked.

## The code

| In site/src | What it holds |
|-|-|
| rules/division, cutter, slab, pose, grid | The puzzle's rules, and their geometry. The code calls a way a `Pose` |
| rules/baker, tray, puzzle, rivals | Inventing slabs, and choosing their seams. A change here changes what addresses and saved games mean |
| rules/work, sketch, stamp, pieces, diary | What the player has done, and whether it's right |
| rules/icing, waiting, settling, copying, moves | The moves, and what follows each one |
| rules/refusal, blame | The reasons for refusing a move, and which one to give |
| rules/deduction, hints | Hints |
| rules/likeness, repeats | Which trays are the same puzzle, and where links lead |
| rules/\*_proofs | What the claims mean, and the lemmas about them |
| game, hand, knife, stamping, cursor | The page's state, and its gestures |
| art/ and the rest | The views, which site/layout.css arranges |

Each .tests file is named for what it checks, apart from those that the others share. Those are player, rules/samples and rules/careful, and the plain models in rules/model and rules/stamp_model.

The page uses Stet's look, icons, dialog, tooltips, shortcuts and extra/undo. It leaves out tabs, since the sizes are links with addresses of their own, and toasts, since a hint has to stay by the slab until the next move.
