# Reviews

## 2027-01-09, at edf945c

One small bug. I found no wrong puzzle, wrong link or panic, and no work lost that README.md doesn't warn of. A square is (column, row), counted from 0 at the slab's top left.

### Bug: a cookie that's iced whole can go on waiting

**Input.** On Nibble no. 51, started fresh:

1. Mark "1 right" as Cherry, and click the chip at (3,2).
2. Drag (0,2) (1,2). The square (1,2) waits.
3. Cut between (0,2) and (1,2), which turns that stamp red.
4. Mark "2 left" as Dough.
5. Mend the cut.

**The right answer.** The cookie at (0,2) now has four iced squares and isn't red, and README.md says "A cookie that's iced whole never waits". So it should settle, and the cutter should have "4 of 4 squares". That's what happens without steps 3 and 5.

**What it did.** The stamp keeps its question mark and reads "Open: 2 ways", (1,2) still waits, and the cutter has "3 of 4 squares". The square still waits after a reload. Nothing is lost. It's rare: 4 of some 50,000 random games came to this, two of them after a hint.

### For the owner to decide

I saw each of these, and count none as a bug.

- **A large jar of Nibbles slows every size.** README.md names this gap. With 300, 500 and 700 different Nibbles solved, the page took 1.4, 3.3 and 8.4 seconds to open, and froze for 0.8, 3.2 and 9.8 on the move that solved another. With 700, even Giant no. 1 took 6.6 to open.
- **The ticket's hundred of each size may be slow on a phone.** With each tray's cuts saved too, Giant no. 102 opened in 1.0 seconds, against 0.2 with an empty jar. With Chromium slowed four times, it took 4.2 against 1.6. No real phone was tried.
- **A solved tray that's being played again is passed over.** Solve Feast no. 2, press *Start over*, and mark a square. Then solve no. 1, and *Bake another tray* gives no. 3. README.md chose this, but the ticket also says that a tray that's begun is never passed over. The work is kept.
- **Two clicks on *Next tray* from no. 1 come back to no. 1.** On no. 2, *Previous tray* appears just where *Next tray* was.
- **Two losses that an earlier ticket accepted are still there.** *Start over*, *Next tray* and *Back* leave nothing to undo. A save that's cut short by one character empties the jar without a word, though its text is kept in the browser under `diary.unread`.

### What I tried

- **Puzzles.** By a solver of my own, trays 1 to 1,000 of each size have one solution and no spare seam. 47,000 trays were set without a panic, and each slab is in one piece.
- **Repeats.** 1,266 links on the built page agreed with a model of my own, with random jars and work, before and after solving. I also took work back by hand, and solved and began trays in a second tab.
- **Moves.** In some 50,000 random games on the rules, right and wrong, no true icing was refused or made a mistake, and hints led out of every mess. In 107 games on the built page, with real pointer and key events, *Undo*, *Redo* and a reload each gave back the same picture.
- **Edges.** Odd and 19-digit addresses, shortcuts while a dialog is open, a drag that ends off the slab, *Back*, full storage (the page says so), and the widest Giant that I found in six sizes of window.
