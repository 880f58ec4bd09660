# Reviews

## 2027-01-09, after "Hold a finger down for the other tool"

The built page was played in Chromium, in real time. No real phone was tried. "A phone" below is a
touch screen of 390 × 844, with nothing saved and Cut in hand.

### Bugs

**1. A hold just outside the sheet's edge cuts if the finger wobbles, and can finish the banner.**

- Input: on a phone, open Patio No. 3. Put a finger down 3 px left of row 3, column 1, level with its
  middle. Move it 1 px down, keep it there for a second, and lift.
- Right: a dot, and no hole. The page gave this touch to that cell, and the same hold with a still
  finger dots it. A finger may wobble, and a hold never does what a tap would. The same near miss and
  wobble beside an arrow does cross it out.
- Seen: the cell is cut, and there's no dot. It's the same from 1 to 9 px outside, and above row 1.
  With Keep in hand it dots the cell, where it should cut.
- Worse: make the moves of the ticket's case 7 on Doorway No. 1, up to its first hold. Hold 3 px right
  of row 1, column 7, with a wobble of 1 px to the right. The banner is finished and hangs, which
  can't be undone. With a still finger the cell gets a dot, and nothing hangs.

**2. A hold at the very edge of a cell cuts that cell and its neighbor.** This one is minor.

- Input: on a phone, open Patio No. 3. Put a finger down in row 3, column 3, half a pixel from its
  right side. Move it 3 px left, keep it there for a second, and lift.
- Right: one dot, and no hole, since the finger never left its cell.
- Seen: holes in columns 3 and 4, and no dot. At the bottom side it cuts rows 3 and 4. From 0.9 px
  inside, the hold works. A quick tap there cuts both cells too, as it did before there were holds.

### For the owner to decide

Each was seen, and looks deliberate. The last two are among README.md's limits already.

- A hold that finishes the banner can't be undone, just as a right-click can't. So a slow pinch can
  finish one: with Keep in hand, rest a finger on the last cell to cut for 0.6 s, and add another.
- A stray second finger wipes out a hold and all of its drag, and Redo doesn't bring them back.
- On a phone that's held sideways (844 × 390), the warning that work isn't saved is 240 px above the
  screen while the tools are in view. A player could lose work without ever seeing it.
- Another tab's move on the same puzzle drops a hold that's on show, and unfinished work that can't be
  read is dropped. Neither is mentioned to the player.

### Tried, with no bug found

- About 840 random moves on a phone (holds with wobbles, taps, drags, hints, Undo and Redo), beside a
  mouse on the version before holds. The sheets and what was saved matched after every move.
- Holds while zoomed in and panned, on a finished banner and on a trial's sheet, and during a reload or
  another tab's save. Touches across the whole of a cell, a ringed cell and an arrow.
- Chromium's own long press, by its touch emulator. On a cell or an arrow it brings up no menu and
  selects no text, though it does select the text under the board.
- Eleven sizes of screen. The sheet never moved as hints were followed, and nothing overflowed.
- 32 puzzles, with No. 9999 of each size, against a brute-force search written for this review. Each
  had one answer, and hints led to it from random marks.
- Storage that's full, blocked or cut short, Start over and Undo, and odd links.
- A string of 500 Plazas, which plays well and loads in under a second. With 2,000 the page lags, and
  a hold of 0.8 s was sometimes taken for a tap.

Killing the browser wasn't tried.
