# Reviews

## 2027-01-09, at edf945c

One small bug. I found no wrong puzzle, wrong link or panic, and no work lost that README.md doesn't warn of. A square is (column, row), counted from 0 at the slab's top left.

### Bug: a cookie that's iced whole can go on waiting

**Input.** On Nibble no. 51, started fresh:

1. Mark "1 right" as Cherry, and click the chip at (3,2).
2. Drag (0,2) (1,2). The square (1,2) waits.
3. Cut between (0,2) and (1,2), which turns that stamp red.
4. Mark "2 left" as Dough.
5. Mend the cut.

**The right answer.** The cookie at (0,2) now has four iced squares and isn't red, and README.md says "A cookie that's iced whole never waits". So it should settle, and the cutter should have "4 of 4 squares". That's what happens without steps 3 and 5.

**What it did.** The stamp keeps its question mark and reads "Open: 2 ways", (1,2) still waits, and the cutter has "3 of 4 squares". The square still waits after a reload. Nothing is lost. It's rare: 4 of some 50,000 random games came to this, two of them after a hint.

### For the owner to decide

I saw each of these, and count none as a bug.

- **A large jar of Nibbles slows every size.** README.md names this gap. With 300, 500 and 700 different Nibbles solved, the page took 1.4, 3.3 and 8.4 seconds to open, and froze for 0.8, 3.2 and 9.8 on the move that solved another. With 700, even Giant no. 1 took 6.6 to open.
- **The ticket's hundred of each size may be slow on a phone.** With each tray's cuts saved too, Giant no. 102 opened in 1.0 seconds, against 0.2 with an empty jar. With Chromium slowed four times, it took 4.2 against 1.6. No real phone was tried.
- **A solved tray that's being played again is passed over.** Solve Feast no. 2, press *Start over*, and mark a square. Then solve no. 1, and *Bake another tray* gives no. 3. README.md chose this, but the ticket also says that a tray that's begun is never passed over. The work is kept.
- **Two clicks on *Next tray* from no. 1 come back to no. 1.** On no. 2, *Previous tray* appears just where *Next tray* was.
- **Two losses that an earlier ticket accepted are still there.** *Start over*, *Next tray* and *Back* leave nothing to undo. A save that's cut short by one character empties the jar without a word, though its text is kept in the browser under `diary.unread`.

### What I tried

- **Puzzles.** By a solver of my own, trays 1 to 1,000 of each size have one solution and no spare seam. 47,000 trays were set without a panic, and each slab is in one piece.
- **Repeats.** 1,266 links on the built page agreed with a model of my own, with random jars and work, before and after solving. I also took work back by hand, and solved and began trays in a second tab.
- **Moves.** In some 50,000 random games on the rules, right and wrong, no true icing was refused or made a mistake, and hints led out of every mess. In 107 games on the built page, with real pointer and key events, *Undo*, *Redo* and a reload each gave back the same picture.
- **Edges.** Odd and 19-digit addresses, shortcuts while a dialog is open, a drag that ends off the slab, *Back*, full storage (the page says so), and the widest Giant that I found in six sizes of window.

## 2027-01-09, a second review, at ca0e994

Two bugs, both seen on the built page in Chromium, and neither loses work. The code hasn't changed since the review above, so its bug is still open. Sizes are in CSS pixels, and no real phone was tried.

### Bug 1: a cutter that's short of a square is said to have them all

**Input.** On Nibble no. 28, started fresh:

1. Drag (2,3) (1,3), then (1,1) (1,2), then (2,3) (3,3). All of that is right, and (1,2) waits.
2. Drag (1,2) (2,2).

**The right answer.** The drag is refused, with a reason that's true. The page has one for this: "With its waiting icing, this cookie has no room for that square."

**What it did.** The line reads "The cutter has all its squares. Take one away first." The panel beside it reads "3 of 4 squares", and all three are right. So it says something false, and sends the player to take apart a right cutter, as two earlier tickets complained of other messages. It came up 193 times in 12,800 random games that iced wrong squares as well as right ones.

### Bug 2: on a sideways phone that's zoomed in, the slab is too small to play

**Input.** Open Giant no. 3 with a touch screen, in a window 534 wide and 265 high. That's a small sideways phone, 667 by 331, with the page zoomed to 125%.

**The right answer.** README.md says of the slab and the message line, "Sideways, they fill the left and the controls scroll on the right." They do at 568 by 270, where the squares are 12.6 pixels wide.

**What it did.** It uses the upright layout. The slab is a speck in a strip 47 pixels high, with squares 3.6 pixels wide, and scrolling doesn't enlarge it. At 512 by 224, the whole drawing is 6 pixels high, even for Nibble no. 1. One pixel of width decides it: at 300 high, the squares are 14.9 pixels at 544 wide, and 6.3 at 543. A larger font does the same with no zoom. At 667 by 331, the squares are 4.7 pixels with the browser's font at 20, and 0.7 with it at 24.

### For the owner to decide

I saw each of these, and count none as a bug.

- **A move can reopen the very stamp that it settles.** This follows from README.md's rule for a cookie that becomes whole as the cutter grows, and it's rare. On Snack no. 36, press *Hint*, and drag (3,6) (3,5), then (4,3) (5,3), then (3,3) (3,4) (4,4), then (1,0) (2,0). The next hint rings (1,0) and (0,1), and says "Only this chip's cookie can take this square, and only if it lies this way." But that chip keeps its question mark, (0,1) stays bare, and the settled stamp at (3,6) opens. *Stamp others*, and a lit way under *Stamp it*, can also leave their stamp open.
- **"This cookie" can seem to mean the wrong one.** Picking another stamp leaves the last message up. On Nibble no. 1, drag (1,2) (0,2), then (4,2) (5,2), and click the chip at (1,2). The line still says that this cookie's icing waits, though nothing waits on the one that's picked. "Another stamp is in the way on this chip" stays too, beside the label "Fits this chip 4 ways".
- **On a small tablet, a hint's words can be off the screen.** README.md promises this only for phones. At 1024 by 600 and at 960 by 540, pressing *Hint* on Giant no. 3 leaves its text below the window. At 834 by 1100, the longer messages are slightly clipped, and scroll inside their line.
- **With the browser's font at 24, an upright phone scrolls sideways.** At 390 by 664, the page is 432 wide.

### What I tried

- **Messages.** In 25,600 random games on the rules, I compared refusals with what's on the screen, and checked that hints, *Stamp others* and a chosen way leave their stamp settled.
- **Touch and keys.** I played 40 random games twice, by mouse on a desktop and by touch on a scrolled phone. They agreed, except after taps exactly on the slab's outline. I also cut out four trays by keyboard, and tried double clicks, a held Enter, and the focus as the cutter's grid grows.
- **Screens.** Some 35 sizes of window, larger fonts, forced colors, and a jar of 60 on a phone.
- **Saving.** Blocked storage (the page says so, and plays on), *Back* to a cached page after playing elsewhere, and reloading solved trays with 16- and 19-digit numbers.
- **Speed and release.** `stet release` passes, and its site works from a subfolder. Of 1,500 Giants, the slowest took 1.1 seconds to come up. Drags and hints stay quick with 14 open stamps, even with Chromium slowed four times.
