# Reviews

Bugs 1 to 6 below have since been fixed. The owner let the other points stand, and they're among
README.md's limits.

## 2027-01-09, after "Hold a finger down for the other tool"

The built page was played in Chromium, in real time. No real phone was tried. "A phone" below is a
touch screen of 390 × 844, with nothing saved and Cut in hand.

### Bugs

**1. A hold just outside the sheet's edge cuts if the finger wobbles, and can finish the banner.**

- Input: on a phone, open Patio No. 3. Put a finger down 3 px left of row 3, column 1, level with its
  middle. Move it 1 px down, keep it there for a second, and lift.
- Right: a dot, and no hole. The page gave this touch to that cell, and the same hold with a still
  finger dots it. A finger may wobble, and a hold never does what a tap would. The same near miss and
  wobble beside an arrow does cross it out.
- Seen: the cell is cut, and there's no dot. It's the same from 1 to 9 px outside, and above row 1.
  With Keep in hand it dots the cell, where it should cut.
- Worse: make the moves of the ticket's case 7 on Doorway No. 1, up to its first hold. Hold 3 px right
  of row 1, column 7, with a wobble of 1 px to the right. The banner is finished and hangs, which
  can't be undone. With a still finger the cell gets a dot, and nothing hangs.

**2. A hold at the very edge of a cell cuts that cell and its neighbor.** This one is minor.

- Input: on a phone, open Patio No. 3. Put a finger down in row 3, column 3, half a pixel from its
  right side. Move it 3 px left, keep it there for a second, and lift.
- Right: one dot, and no hole, since the finger never left its cell.
- Seen: holes in columns 3 and 4, and no dot. At the bottom side it cuts rows 3 and 4. From 0.9 px
  inside, the hold works. A quick tap there cuts both cells too, as it did before there were holds.

### For the owner to decide

Each was seen, and looks deliberate. The last two are among README.md's limits already.

- A hold that finishes the banner can't be undone, just as a right-click can't. So a slow pinch can
  finish one: with Keep in hand, rest a finger on the last cell to cut for 0.6 s, and add another.
- A stray second finger wipes out a hold and all of its drag, and Redo doesn't bring them back.
- On a phone that's held sideways (844 × 390), the warning that work isn't saved is 240 px above the
  screen while the tools are in view. A player could lose work without ever seeing it.
- Another tab's move on the same puzzle drops a hold that's on show, and unfinished work that can't be
  read is dropped. Neither is mentioned to the player.

### Tried, with no bug found

- About 840 random moves on a phone (holds with wobbles, taps, drags, hints, Undo and Redo), beside a
  mouse on the version before holds. The sheets and what was saved matched after every move.
- Holds while zoomed in and panned, on a finished banner and on a trial's sheet, and during a reload or
  another tab's save. Touches across the whole of a cell, a ringed cell and an arrow.
- Chromium's own long press, by its touch emulator. On a cell or an arrow it brings up no menu and
  selects no text, though it does select the text under the board.
- Eleven sizes of screen. The sheet never moved as hints were followed, and nothing overflowed.
- 32 puzzles, with No. 9999 of each size, against a brute-force search written for this review. Each
  had one answer, and hints led to it from random marks.
- Storage that's full, blocked or cut short, Start over and Undo, and odd links.
- A string of 500 Plazas, which plays well and loads in under a second. With 2,000 the page lags, and
  a hold of 0.8 s was sometimes taken for a tap.

Killing the browser wasn't tried.

## 2027-01-09, a second look at the same code

The released page was played in Chromium, in real time, away from holding. No real phone was tried.
Each case starts with nothing saved and Cut in hand, and "a laptop" is a window of 1280 × 800. The
numbers go on from the bugs above, which are still open.

### Bugs

**3. On a phone with larger text or a zoomed page, counts stand beside the wrong rows and columns.**

- Input: open Plaza No. 1 on a touch screen of 288 × 592, which is what a phone of 360 × 740 has at a
  page zoom of 125%. Or keep 360 × 740, and set the browser's font size to 20 px
  (`--blink-settings=defaultFontSize=20`).
- Right: 6, 2 and 4 over columns 5, 6 and 7, then 6 and 5 over columns 11 and 12, and 9 and 2 beside
  rows 8 and 9, as on a laptop. By rule 3, a number counts the holes in its own row or column.
- Seen: 6, 2 and 4 are over columns 6, 7 and 8, and 6 and 5 over columns 12 and 13. The 9 is beside
  row 9, and the 2 is below the sheet. So the player reads false clues, with no warning. A trial's
  spare sheet has counts over the wrong columns too.
- It also happens at 300 px wide with the usual font, at 320 px with an 18 px font, and at 390 px with
  a 24 px font. Street No. 1 has it at 260 px. With the usual font, 312 px and wider were fine.

**4. A double tap on Cut another cuts a hole in the next puzzle.**

- Input: on a touch screen of 375 × 667, finish Doorway No. 1 by folding after column 2 and tapping
  the cells of the ticket's case 7. When its picture shows, tap the middle of Cut another twice, about
  0.2 s apart.
- Right: Doorway No. 2, blank. The player never aimed at its sheet. Where the second tap falls on an
  arrow or a button, the page does ignore it.
- Seen: Doorway No. 2 has a hole in row 5, column 4, which is saved. At 844 × 390 it's in column 6.
- Closing a trial can do the same, though watching one must change no work, nor what Redo will do. On
  a laptop, open Plaza No. 1, fold after column 1, cut row 5, column 7, and press Undo, Hint and Show
  me. Double-click outside the trial, over row 5, column 13. That cell is cut, and Redo is gone.

**5. In a high-contrast theme, crosses can't be seen.**

- Input: on a laptop with forced colors, as Windows's contrast themes give (emulated here by
  `forced-colors: active`), open Patio No. 3 and cross out the arrow after column 3.
- Right: a cross that can be told from a bare arrow.
- Seen: every arrow that isn't folded is an empty box, and in the dark theme the row of them is the
  same to the pixel with the cross as without. The light theme shows no crosses either. In both, a met
  count looks like any other, and in the dark one the holes are dark purple on black.

**6. One click of a mouse can cut two cells.** This one is minor, and like bug 2, but needs no finger.

- Input: on a laptop, open Patio No. 3. Press at (738, 358), on the line between columns 3 and 4 of
  row 3. Move 1 px straight down, and let go.
- Right: one hole, as the same click makes without the move. The pointer crossed no line.
- Seen: holes in columns 3 and 4. Each of the eight lines between the columns has such a pixel.

### For the owner to decide

Each was seen. The last two are among README.md's limits already.

- With WebAssembly turned off (`--js-flags=--jitless`), the page is empty and says nothing.
  README.md doesn't say that it's needed.
- Start over doesn't ask, and can't be undone after a look at the next puzzle and back.
- From Plaza No. 4821, with work on it, pressing Patio and then Plaza opens No. 1. The work is saved,
  but nothing lists the puzzles that were begun, and the browser's history has no step for it.
- A screen reader isn't told which cells a hint means by "the ringed cells", nor which paper is
  "striped" on the player's sheet. This was read from Chromium's accessibility tree.
- A pen that's held on a cell cuts it, as a mouse does. Only a finger holds.
- Ctrl and a click cross out an arrow, but fold it if Ctrl is let go before the button is.
- The "one change" that two tabs may lose can be a whole banner. Two tabs that each finished 15 by
  script, at full speed and at once, left 29 on the string and no warning. No person is that quick.
- A browser that was killed about 2 s after a banner was finished lost it, and all the work on it. One
  that was killed after 8 s, or after 30 s, lost nothing.

### Tried, with no bug found

- 100 puzzles of each size, followed by hints to the end, half of them from random creases and marks.
  A checker written for this review read the words and the sheet from the page, and found each reason
  true, in every hint and in 231 trials of 2,564 steps. All 400 banners hung, Doorway No. 9999 led
  round to No. 1, and no puzzle took over a quarter of a second to open.
- A saved SVG of each size has the sheet's holes, and its paper is one piece. Copy link is right.
- Double presses on Next banner, Got it and a trial's Close, and quick taps on neighboring arrows.
- The keyboard: Tab's order, a whole puzzle by hints, keys while How to play is open or after the
  focused button is disabled, a capital H, and Ctrl+Z on a Russian layout.
- Both mouse buttons at once, and letting go outside the window.
- Coming back by the browser's Back, or to a frozen tab, after another tab's work on the same puzzle.
  Clearing the site's data while it's open. Serving the page from a subfolder.
