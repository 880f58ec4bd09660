# Cuts in the Folded Banner

A papel picado logic puzzle, as a web page. A sheet of tissue paper was folded unevenly, snipped and
opened again. You're told how many creases it has, and how many holes are in some of its rows and
columns. Find the creases and the cuts, and the banner joins the string across the top of the page.

- **Fold** by pressing an arrow under or beside the sheet, with the Cut tool. Counts mirror each other
  across a crease.
- **Cut** by clicking or dragging. The scissors go through every layer.
- **Keep** a cell whole with a dot, by right-clicking, by holding a finger on it, or with the Keep
  tool. Dots are only notes.
- **Cross out** an arrow that you've ruled out, in the same three ways. Crosses are only notes too.
- **Hint** explains one step, and takes it if you press again. Where only cutting shows that a crease
  is wrong, **Show me** tries it on a spare sheet.
- The arrow keys, Space, C, K, H and Ctrl+Z do the same from a keyboard.

There are four sizes, with 9,999 numbered puzzles in each. A link such as `?banner=patio-12` gives
anyone the same one. Your work and your string are saved in the browser, and a finished banner can be
saved as an SVG file.

It's written in Stet, whose pages are experimental. It has only been tried in Chromium.

    stet run --watch    # serves it at http://127.0.0.1:8080, and needs Node 22.15 or later
    stet test           # checks the code and runs its tests
    stet prove          # proves its claims
    stet release        # writes the site to site/dist

## Limits

In the browser:

- The page needs JavaScript and WebAssembly. Without either it's empty, and doesn't say why.
- A screen reader isn't told which cells a hint means by "the ringed cells", nor which paper is
  "striped" on your own sheet.
- Counts are no larger than their cells have room for, however large the text is set. A pinch zooms in.

In play:

- When a press closes a dialog, another that lands within half a second and 30 pixels of it changes no
  work, even if it's held or dragged, and even if you meant it. Both count from where and when the
  dialog was closed.
- The move that finishes a banner can't be undone, even if it's a hold. So a slow pinch can finish one.
- A second finger, even a stray one, takes back a hold and all of its drag. Redo doesn't bring them back.
- Only a finger holds. A pen that's held down acts as a mouse does.
- Ctrl and a click cross out an arrow, but fold it if Ctrl is let go before the button is.
- Start over doesn't ask first, and can't be undone once you've left the puzzle or reloaded.

Among the puzzles:

- A link to no puzzle, such as `?banner=patio-0`, opens another without saying so. That's the last one
  that you played, or else Doorway No. 1.
- A size's button opens its first puzzle that isn't on the string. Your work on others is saved, but
  nothing lists them, and the browser's Back doesn't return to them.
- The same holes may come up under two numbers, as in Doorways No. 104 and 169.

In what's saved:

- A browser that's killed may lose its last minute, and two tabs that save within milliseconds may
  lose one change. Either can be a whole banner, and there's no warning.
- A saved banner that was edited by hand may hang.
- Unfinished work that can't be read is dropped, without saying so.
- The warning that work isn't saved may scroll out of sight, as on a phone that's held sideways.
- Another tab's save of the same puzzle wins over a hold or a drag that's under way, without saying so.

## The rules

1. Cells that lay on top of one another are all cut or all whole.
2. The paper that's left is one piece, joined by the sides of its cells. A corner doesn't hold.
3. Each number is the count of holes in its row or column of the open sheet.
4. No puzzle is explained by two different sets of creases, or by two different sets of cuts.

The brief left these open, so they were decided here:

- **A fold turns in one edge as a flap, and opposite flaps never meet.** That's what makes every fold
  uneven, and every snip one, two or four holes. Pleats and rolls would make three, and aren't used.
  A new crease replaces one that it would overlap, or one that it would make too many.
- **The number of creases each way is one of the clues.** Without it rule 4 could never hold, since
  the same holes could always be cut one by one in a flat sheet.
- **A banner is only finished when its creases are in place,** as well as its holes.
- The hem, the scallops and the fine lace are added to a finished banner as decoration, and aren't
  counted as holes.
- **Next banner** leads to the next puzzle of that size that isn't on the string, and No. 1 comes
  after No. 9999.
- **A touch with two or more fingers marks nothing,** and only zooms. The second finger takes back
  what the first has marked, unless that finished the banner. So a finger's marks are saved, and
  become a step to undo, when it lifts or is interrupted.
- **A press that stays with one cell marks only that cell and those folded onto it.** It belongs to
  the cell that it lands in, and marks another only once it crosses into it.
- **Closing a dialog, by one press or two, marks nothing on the sheet beneath.** A second press that's
  within the limit above presses no button either. Keys always work.

About what the sheet shows:

- **Every count stands by the row or column that it counts,** whatever the screen, zoom or text size,
  on a trial's sheet too. Counts and arrows grow with the text only as far as their cells have room.
- **A high-contrast theme hides nothing on the sheet.** The sheet, its counts and its arrows keep their
  own colors on a dark ground, in a light theme too, while the rest of the page follows the theme.

About holding a finger down:

- **A hold leaves the same sheet as a right-click there would, and one Undo takes it back,** with any
  drag that follows it. It acts after half a second, on the sheet as it was before the touch. Holding
  longer and lifting do nothing more.
- **A quick tap or drag leaves the same sheet as the mouse's would.** A finger that lifts, or leaves its
  cell or arrow, within the half second never holds. An arrow is left when the finger leaves the place
  on the screen where it was touched, even if the page scrolls along.
- **A near miss that counts as touching a cell or an arrow has room to wobble.** It may go onto that
  cell or arrow, or half its size from where it landed. Crossing into another cell is still a drag.
- **A hold never does what a tap would as well.** A tap's mark shows as the finger lands, and a hold
  takes it back. A mark that would finish the banner waits until the finger lifts or drags on.
- **A hold is a finger's mark like any other,** on an arrow too, so a second finger takes it back.
  A key that makes a move, or another tab's save, ends the wait for one.

About crosses, hints and trials:

- **No arrow is ever both folded and crossed out.** Crossing out a crease smooths it out, and folding
  at a cross removes it. A right-click crosses out whichever tool is in hand.
- **Crosses are work,** to undo, save and start over, but never decide whether a banner is finished.
  A finished banner shows none, and keeps none.
- **A wrong arrow's reason** is the first that's true of a clash, no partner and a trial. Of several
  clashing pairs, the hint names the one nearest the crease.
- **Until the creases are right, a hint is about one arrow:** a right one that's crossed out, or else
  a wrong one that's folded, or else one that the crosses leave no folding without, or else the wrong
  one with the earliest reason. Ties go to the arrows under the sheet, and then to the lowest number.
- **Every reason, and every step of a trial, is true.** Following hints from any sheet, with any
  crosses, finishes the banner.
- **A trial goes through every whole folding** that has its crease, no clash and no cross, in the order
  of their arrows. Each starts blank, and ends at its first fault.
- **Watching a trial changes no work,** nor what Undo and Redo will do. The game's keys do nothing
  meanwhile. It closes if another tab changes the sheet.

And about what's saved:

- **A number always stands for the same puzzle,** since links and saved work rely on that.
- **Two tabs on one puzzle show the same sheet,** through Start over, finishing and cutting again.
  Taking over the other tab's work clears Undo. A tab that has missed some catches up when it's next
  shown, or at its next move, which is then dropped.
- **What there was no room to save is tried again** at each later move or change of puzzle, on every
  puzzle, beside what other tabs have saved. Where another tab has saved the same puzzle meanwhile,
  its sheet wins. A banner that either tab finished hangs, once.
- **Nothing is saved over a finished sheet until its banner is saved.** Cut it again still clears the
  screen. Meanwhile every tab hangs that banner, warns of it, and tries to save it, as does a reload.
- **One warning shows for as long as any move or banner is unsaved,** in place of the line under the
  title. It can't be dismissed. Which puzzle is open isn't work, so that alone brings no warning.
- **A saved banner that's unfinished or can't be read doesn't hang,** and hides no other. It stays in
  storage, in case a newer version wrote it. Unfinished work that can't be read is dropped, for that
  puzzle alone.

## What's proved

These rules hold for every input, and their claims are in site/src/rules. They all share two gaps:

- The page's part is only tested: passing each click or touch to the right rule, drawing and wording
  the answer, and reading and writing storage.
- Nothing proves that setting a puzzle, solving one or running a trial ever ends.

About the puzzle:

- **Cells that lie on one another always match.** They make a *stack*, and two cells are in one just
  when the creases mirror one onto the other (sheet.stet, fold.stet).
- **A snip makes one, two or four new holes,** one for each cell in its stack (sheet.stet, fold.stet).
- **Every puzzle has an answer, and only one.** No other cuts fit its clues, and nor does any other way
  to fold in its flaps. The setter's drafts are each checked, and what's proved is that the check lets
  no bad one through (puzzle.stet). A puzzle has the width, height and number of creases that its
  size calls for (setter.stet).
- **Once the creases are right, no cell has to be guessed,** in whatever order you make right marks
  (puzzle.stet, solver.stet).

About your moves (attempt.stet, fold.stet, tool.stet, press.stet):

- **You can always reach any folding that the clues allow,** by pressing the arrows of its missing
  creases. An arrow makes or smooths out its own crease, and only removes another that can't stay
  beside the new one.
- **Marking a cell changes its stack and nothing else.**
- **Moving a crease forgets no mark that you made.** Each stays on the cell where you made it, and goes
  through whatever lies on that cell now. Where a hole and a dot meet, the hole shows.
- **Crossing out an arrow smooths out its crease, and changes no other arrow.** It forgets no mark.
  Folding takes away that arrow's cross, and no other. Neither leaves an arrow folded and crossed out.
- **A hold on a cell gives its stack the other tool's mark, or takes that mark away.** A hold on an
  arrow makes or takes away its cross, and smooths out its crease. A hold changes nothing else, never
  folds, and never leaves its cell as a tap would. Telling a hold from a tap or a drag is only tested,
  as is taking back the mark that showed when the finger landed.
- **A press belongs to the cell that it lands in, or to the nearest if it misses the sheet.** It passes
  over no other cell until it has left that one. A press on the sheet leaves just when it goes outside
  its cell. A near miss doesn't leave by going into its cell, or by wobbling off the sheet within half
  a cell of where it landed, but does by entering another. Measuring where the pointer is, which cells
  a drag passes over once it has left, and the room beside an arrow are only tested.

About what the page tells you:

- **A sheet is called finished exactly when** it has the right number of creases, meets every count,
  and has paper left that's all in one piece (verdict.stet, pieces.stet).
- **A fault that's named is really there,** and the sheet can't be finished until you move a crease or
  take back a mark (verdict.stet). A wrong move may not show a fault at once. While a crease is still
  missing, it's only tested that right marks show none.
- **A count is shown as broken exactly when** its row or column has too many holes, has too little
  room, needs an odd number with only pairs left to cut, or is folded onto a different count. It's
  shown as met exactly when it has its holes and isn't broken. A small count that's copied across a
  crease is right if your creases are (tally.stet).
- **The paper that's shown as loose is all but the largest piece** (pieces.stet).

About hints and trials (hint.stet, reasons.stet, trial.stet, puzzle.stet):

- **There's always a hint until the banner is finished, and it's right,** whatever you've crossed out.
  It names a wrong cross, a wrong arrow, a missing crease or a wrong mark. Or it names some blank
  cells, with their right mark and a true reason. A cell that it calls walled off has no way through
  to any paper that you're keeping.
- **Following a hint puts something right.** Until the creases are in place it spoils no arrow, and
  after that it spoils no crease or mark.
- **A hint's reason against a crease is true, and is the first of these that applies.** A *clash* is
  two different counts that the flap would lay together. *No partner* means that each arrow that fits
  opposite is crossed out or has a clash. Otherwise it takes a *trial*, on a spare sheet.
- **Hints about arrows come in the order that the rules above give.** So none relies on a wrong cross,
  and one only says to fold if your crosses leave no folding without that crease. How ties are broken,
  and which clashing pair is named, are only tested.
- **A trial has just the foldings** that have its crease, no clash and no cross, and there's at least
  one. Their order, and that each comes once, are only tested.
- **Each step of a trial is true, and it stops at its first fault.** It starts blank. A step marks only
  blank cells and their stacks, where the other mark would cause the fault that it gives as its
  reason. It never gets stuck, and the fault that it ends on is really there.

About your string and your saved work:

- **Every banner is a finished sheet of its size,** by the clues that are saved with it (banner.stet).
  That those are the clues of its number is only tested, and isn't checked when it's read, which
  would be too slow. So a banner that was edited by hand can still hang.
- **Hanging a banner leaves every other puzzle on the string** (banner.stet). That a puzzle which is
  solved twice hangs only once is only tested.
- **Saving a sheet changes no other puzzle's,** and never replaces a finished sheet whose banner isn't
  saved yet (progress.stet, unsaved.stet). That it does get saved otherwise is only tested.
- **Catching up with other tabs never drops an unsaved banner,** until the saved string has one for
  that puzzle (unsaved.stet).
- **Next banner skips no puzzle that's still to do,** and only leads to a finished one if you've
  finished all of that size (level.stet).

## What's only tested

- That the setter finds a puzzle at all, and which puzzle a number stands for. The gate pins 52 of
  each size. `slow/every_puzzle.sh` sets and pins all 39,996 in about four minutes, and runs all
  their trials. It should be run after any change to the rules or the toolchain.
- That the claims mean what the brief does. A brute-force search that shares none of the rules' code
  finds the same answer to 25 puzzles of each size, and judges every cut of some small sheets. It
  also checks what hints say of each crease, in 10 of each size. There a plain model of the arrows
  picks the same hints, reasons and foldings, from random creases and crosses.
- Reading and writing what's saved: damaged entries, banners from the first version, work from before
  there were crosses, a full browser, one with room for a sheet but not its banner, and two tabs,
  even if one misses the other's saves. A plain model says what two tabs show and save, and when they
  warn. The tabs take turns in the tests.
- That watching a trial changes no work, and that another tab's move closes it.
- That a touch of several fingers changes nothing. The fingers are Chromium's, and no real phone's.
- That a hold saves just what a right-click does, that one Undo takes it back, and that a quick tap or
  drag saves what the left button does. A phone and a laptop make the same random moves. Chromium's
  fingers bring up no menu and select no text, so that a hold keeps those away is untested.
- That a press by a line marks one cell, and that a second press after a dialog closes changes no work.
  Both are tried with a mouse and a finger, at drawn places.
- That counts are in line, readable and clear of each other, on screens from 260 to 1920 pixels wide
  with fonts of 14 to 32, and that forced colors hide nothing. Stet's tests can't set a font or force
  colors, so the scripts in test/ do, by `stet test --scripts`. They need `python3` and `chromium`.
  Phones and themes are emulated, and a zoomed page is tried as a narrower one.
- Everything on the page: what it draws and says, that it has an arrow for every crease, which fault
  it names first, the colors, stripes and shapes that it gives to the rules' answers, dragging, the
  keyboard, undo, links, downloads and where the warning lies. The animations, and that a pinch
  still zooms, were only looked at. No screen reader was tried.

## What's checked as it runs

- That a saved fold's flaps don't meet, that no saved arrow is both folded and crossed out, and that
  saved work fits its puzzle. Other work is ignored.
- That the setter's last draft is a sound puzzle, and that a solved sheet makes a banner. The page
  reports an error if either isn't so.

## The code

| In site/src | |
|-|-|
| rules/ | The puzzle, with no vars or views: folds, sheets, clues, the solver, the setter, reasons, hints, trials, tools, presses, banners, and how unsaved work joins what's saved. Its longer lemmas are in rules/proofs/ |
| game.stet, hints.stet, trials.stet, saved.stet, keys.stet, fingers.stet, dialogs.stet | The page's state, and what changes it |
| art/ | The colors, and the SVG outlines of the holes and the banners |
| views/ | The board, the string and the dialogs, each with its styles |

It uses Stet's look, icons, dialog, toasts, tooltips, shortcuts and undo. It leaves out widgets/tabs
for the four sizes, since a tab is selected as the arrow keys pass over it, and each would set and
open a puzzle. The warning isn't a toast, since one can be dismissed, and would lie over the tools.
A trial doesn't use extra/zoomable, since the whole spare sheet fits a phone, and a pinch zooms the page.
Holding doesn't use extra/gestures, which has no long press.
