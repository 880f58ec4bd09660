# Cuts in the Folded Banner

This is a logic puzzle about papel picado, the lacy banners that are cut from tissue paper. A sheet
was folded unevenly, snipped and opened again, so each snip made one, two or four holes. You're told
how many creases it has, and how many holes are in some of its rows and columns. The paper that's
left must be all in one piece. Find the creases and the cuts, and the banner joins the string across
the top of the page.

There are four sizes, with 9,999 numbered puzzles in each.

## Running it

It's a web page written in Stet, whose pages are experimental. It has only been tried in Chromium.

    stet run --watch    # serves it at http://127.0.0.1:8080, and needs Node 22.15 or later
    stet test           # checks the code and runs its tests, which need Chromium
    stet prove          # proves its claims
    stet release        # writes the site to site/dist

## Playing it

- **To fold,** press an arrow under or beside the sheet, with the Cut tool in hand.
- **To cut,** click or drag on the sheet. The scissors go through every layer.
- **To make a note,** use the Keep tool. It dots a cell that must stay whole, or crosses out an arrow
  that you've ruled out.
- **To use the other tool on a cell,** right-click it, click it with Shift or Ctrl, or hold a finger on
  it. On an arrow, a right-click, a click with Ctrl or a hold crosses it out, with either tool in hand.
- **If you're stuck,** Hint explains one step, and takes it if you press again. Where only cutting
  shows that a crease is wrong, Show me runs a *trial* of it on a spare sheet.
- **On a keyboard,** the arrow keys move and Space uses the tool. C and K choose one, H gives a hint,
  and Ctrl+Z undoes.

Your work and your string are saved in the browser. A finished banner can be saved as an SVG file,
and a link such as `?banner=patio-12` gives anyone the same puzzle.

### Solving Doorway No. 1

Open http://127.0.0.1:8080/?banner=doorway-1. The sheet has one crease, which runs down it. Its
counts are shown here on the left, and its answer on the right, with O for a hole. Rows 1 and 4
aren't counted.

        3 2 2 3 1 0 3              3 2|2 3 1 0 3
        . . . . . . .              . .|. . . . O
     4  . . . . . . .           4  O O|O O . . .
     2  . . . . . . .           2  O .|. O . . .
        . . . . . . .              . .|. . . . O
     6  . . . . . . .           6  O O|O O O . O

1. Counts mirror each other across a crease, and only 3 2 | 2 3 does that. Press the arrow between
   columns 2 and 3. Column 1 now lies on column 4, and column 2 on column 3.
2. Row 5 needs six holes, and column 6 has none. In row 5, click columns 1, 2, 5 and 7. The first two
   snips make two holes each, and column 5 now has its one.
3. Row 2 needs four holes, and a single one in column 7 would make it odd. In row 2, click columns 1
   and 2.
4. Row 3 needs two. Column 2 is now full, and column 7 can only give one, so click row 3, column 1.
5. Column 7 needs two more, and only rows 1 and 4 have room. Click column 7 in each of them.

The banner joins the string. A moment later its picture opens, and says "1 crease and 9 snips made
14 holes."

## What's proved

These hold for every input, and their claims are in the named files of site/src/rules. They are about
the puzzle's logic, and not the page that uses it. None says that setting a puzzle, solving one or
running a trial ever ends.

About the puzzle (sheet, fold, puzzle, setter and solver):

- **Cells that lie on one another always match.** They make a *stack*, and two cells are in one just
  when the creases mirror one onto the other.
- **A snip makes one, two or four new holes,** one for each cell in its stack.
- **Every puzzle has an answer, and only one.** No other cuts fit its clues, and nor does any other way
  to fold in its flaps. The setter checks each draft, and the check lets no bad one through.
- **A puzzle has the width, height and number of creases that its size calls for.**
- **Once the creases are right, no cell has to be guessed,** in whatever order you make right marks.

About your moves (attempt, fold, tool and press):

- **You can always reach any folding that the clues allow,** by pressing the arrows of its missing
  creases. An arrow makes or smooths out its own crease, and only removes another that can't stay
  beside the new one.
- **Marking a cell changes its stack and nothing else.**
- **Moving a crease forgets no mark.** Each stays on the cell where you made it, and goes through
  whatever lies on that cell now. Where a hole and a dot meet, the hole shows.
- **No arrow is left both folded and crossed out.** Crossing one out smooths out its crease, forgets no
  mark and changes no other arrow. Folding takes away that arrow's cross, and no other.
- **A hold changes only what it's on.** It gives a cell's stack the other tool's mark, or takes that
  mark away. It makes or takes away an arrow's cross, and smooths out its crease. It never folds, and
  never leaves its cell as a tap would.
- **A press belongs to the cell that it lands in, or to the nearest if it misses the sheet.** It passes
  over no other cell until it has left that one. A press on the sheet leaves just when it goes outside
  its cell. A near miss leaves by entering another cell, but not by entering its own, or by wobbling
  off the sheet within half a cell of where it landed.

About what you're told (verdict, pieces and tally):

- **A sheet is called finished exactly when** it has the right number of creases, meets every count,
  and has paper left that's all in one piece.
- **A fault that's named is really there,** and the sheet can't be finished until you move a crease or
  take back a mark. A wrong move may not show a fault at once.
- **A count is shown as broken exactly when** its row or column has too many holes, has too little
  room, needs an odd number with only pairs left to cut, or is folded onto a different count. It's
  shown as met exactly when it has its holes and isn't broken. A small count that's copied across a
  crease is right if your creases are.
- **The paper that's shown as loose is all but the largest piece.**

About hints and trials (hint, step, follow, reasons, trial and puzzle):

- **There's always a hint until the banner is finished, and it's right,** whatever you've crossed out.
  It names a wrong cross, a wrong arrow, a missing crease or a wrong mark. Or it names some blank
  cells, with their right mark and a true reason. A cell that it calls walled off has no way through
  to any paper that you're keeping.
- **Following a hint puts something right.** Until the creases are in place it spoils no arrow, and
  after that it spoils no crease or mark.
- **A hint's reason against a crease is true, and is the first of these that applies.** A *clash* is
  two different counts that the flap would lay together. *No partner* means that each arrow that fits
  opposite is crossed out or has a clash. Otherwise it takes a trial.
- **The four kinds of hint about an arrow come in the order that the rules below give.** So none relies
  on a wrong cross, and one only says to fold if your crosses leave no folding without that crease.
- **A trial has just the foldings** that have its crease, no clash and no cross. There's at least one.
- **Each step of a trial is true.** A folding starts blank, never gets stuck, and stops at its first
  fault, which is really there. A step marks only blank cells and their stacks, where the other mark
  would cause the fault that it gives as its reason.

About your string and your saved work (banner, progress, unsaved and level):

- **Every banner is a finished sheet of its size,** by the clues that are saved with it.
- **Hanging a banner leaves every other puzzle on the string.**
- **Saving a sheet changes no other puzzle's,** and never replaces a finished sheet whose banner isn't
  saved yet.
- **Catching up with other tabs never drops an unsaved banner,** until the saved string has one for
  that puzzle.
- **Next banner skips no puzzle that's still to do,** and only leads to a finished one if you've
  finished all of that size.

## What's only tested

- **The page is only tested.** That's everything that it draws and says, which fault it names first,
  that it has an arrow for every crease, and that each click, touch and key reaches the right rule.
  It's also undo, links, downloads, where the warning lies, and that watching a trial changes no work.
- **So is the setter's finding a puzzle at all,** and which puzzle a number stands for. The tests pin
  52 of each size. `slow/every_puzzle.sh` sets and pins all 39,996 and runs all their trials, in about
  four minutes. Run it after any change to the rules or the toolchain.
- **A brute-force search checks that the claims mean what the brief does.** It shares none of the
  rules' code. It finds the same answer to 25 puzzles of each size, judges every cut of some small
  sheets, and checks what hints say of each crease in 10 of each size.
- **A plain model of the arrows picks the same hints, reasons and foldings.** Only tests cover how
  ties are broken, which clashing pair is named, and that a trial's foldings come once each, in order.
  The same goes for right marks showing no fault while a crease is still missing.
- **Presses are tried with a mouse and with Chromium's fingers.** That covers where the pointer is,
  which cells a drag passes over and marks, the room beside an arrow, telling a hold from a tap or a
  drag, taking back a tap's mark, a second finger, a second press after a dialog, and a change of
  puzzle in mid-press. A phone and a laptop make the same random moves, and must save the same work.
- **Saving is tried with damaged entries, older versions' saves, a full browser and two tabs.** Only
  tests show that work does get saved, that another tab's sheet wins, that a puzzle which is solved
  twice hangs once, and that a banner's clues are those of its number. A plain model says what two
  tabs show and save, and when they warn. The tabs take turns in the tests.
- **The scripts in test/ try the mouse's other buttons, a pen, taps on a busy page, forced colors, and
  where the counts stand,** on screens from 260 to 1920 pixels wide with fonts of 14 to 32.
  `stet test --scripts` runs them, and they need `python3` and `chromium`. Phones, pens and themes are
  emulated, and zoom is a narrower screen.

A few things are checked as the page runs. It ignores saved work that doesn't fit its puzzle, whose
flaps meet, or that has an arrow both folded and crossed out. It reports an error if the setter's last
draft isn't a sound puzzle, or if a finished sheet makes no banner.

No real phone or screen reader was tried. The animations, and that a pinch still zooms, were only
looked at. The tests' fingers bring up no menu and select no text, so it's untested that a hold keeps
those away.

## Limits

In the browser:

- The page needs JavaScript and WebAssembly. Without either it's empty, and doesn't say why.
- A screen reader isn't told which cells a hint means by "the ringed cells", nor which paper is
  "striped" on your own sheet.
- Counts are no larger than their cells have room for, however large the text is set. A pinch zooms in.
- The narrowest screens scroll sideways with the largest text.
- The tool in hand is only faintly marked in a light high-contrast theme.

In play:

- A press that closely follows one that closed a dialog is ignored, even if you meant it.
- The move that finishes a banner can't be undone, even if it's a hold. So a slow pinch can finish one.
- Even a stray second finger takes back a hold and all of its drag, and Redo doesn't bring them back.
- A finger that wobbles off the sheet from just inside it is a tap.
- A touch right by a Doorway's count may mark nothing.
- Only a finger holds. A pen that's held down acts as a mouse does.
- Ctrl and a click cross out an arrow, but fold it if Ctrl is let go before the button is.
- Start over doesn't ask first, and can't be undone once you've left the puzzle or reloaded.

Among the puzzles:

- A link to no puzzle, such as `?banner=patio-0`, opens another without saying so. That's the last one
  that you played, or else Doorway No. 1.
- A size's button opens its first puzzle that isn't on the string. Your work on others is saved, but
  nothing lists them, and the browser's Back doesn't return to them.
- The same holes may come up under two numbers, as in Doorways No. 104 and 169.

In what's saved:

- A browser that's killed may lose its last minute, and two tabs that save within milliseconds may
  lose one change. Either can be a whole banner, and there's no warning.
- A saved banner that was edited by hand may hang, since checking each one's clues would be too slow.
- The warning that work isn't saved may scroll out of sight, as on a phone that's held sideways.
- You aren't told when unfinished work can't be read and is dropped, nor when another tab's save wins
  over a hold or a drag that's under way.

## The rules

The brief gives four:

1. Cells that lay on top of one another are all cut or all whole.
2. The paper that's left is one piece, joined by the sides of its cells. A corner doesn't hold.
3. Each number is the count of holes in its row or column of the open sheet.
4. No puzzle is explained by two different sets of creases, or by two different sets of cuts.

The rest were decided here. These are about the puzzle:

- **A fold turns in one edge as a flap, and opposite flaps never meet.** That makes every fold uneven,
  and every snip one, two or four holes. Pleats and rolls would make three, and aren't used. A new
  crease replaces one that it would overlap, or one that it would make too many.
- **The number of creases each way is a clue, and a banner isn't finished until they're in place.**
  Otherwise rule 4 could never hold, since the same holes could be cut one by one in a flat sheet.
- **The hem, the scallops and the fine lace of a finished banner are decoration,** and aren't holes.
- **A number always stands for the same puzzle,** since links and saved work rely on that. Next banner
  leads to the next of that size that isn't on the string, and No. 1 comes after No. 9999.

These are about presses:

- **A press that stays with one cell marks only that cell and those folded onto it.** It belongs to the
  cell that it lands in, and marks another only once it crosses into it. A near miss that counts as
  touching a cell or an arrow may wobble onto it, or by half its size from where it landed. Beside an
  arrow that half is only sideways, and above or below one it's only up and down.
- **A quick tap or drag leaves the same sheet as the mouse's would.** A finger that lifts, or leaves its
  cell or arrow, within half a second never holds. It leaves an arrow by leaving the place on the
  screen where that was touched, even if the page scrolls along.
- **A hold leaves the same sheet as a right-click would, and never does what a tap would as well.** It
  acts after half a second, on the sheet as it was before the touch, so it takes back the tap's mark
  that showed as the finger landed. Holding longer and lifting do nothing more. One Undo takes it back,
  with any drag that follows it. A key that makes a move, or another tab's save, ends the wait for one.
- **A touch with two or more fingers marks nothing, and only zooms.** The second finger takes back what
  the first has marked or held, on an arrow too, unless that finished the banner. So a finger's marks
  are only saved, and become a step to undo, when it lifts or is interrupted. A tap's mark that would
  finish the banner waits until the finger lifts or drags on.
- **A press only ever marks the puzzle that it began on.** What it has marked stays there, and is
  saved. Once another puzzle is open, the rest of that press does nothing, wherever it moves or lifts,
  even on a button. The new sheet lights up under the mouse or the pen at once.
- **Closing a dialog, by one press or two, marks nothing on the sheet beneath.** Another press within
  half a second and 30 pixels of where it was closed changes no work and presses no button, even if
  it's held or dragged. The time runs from when the dialog closed. Keys always work.

These are about what the sheet shows:

- **Every count stands by the row or column that it counts,** whatever the screen, zoom or text size,
  on a trial's sheet too. Counts and arrows grow with the text only as far as their cells have room.
- **A high-contrast theme hides nothing on the sheet.** The sheet, its counts and its arrows keep their
  own colors on a dark ground, in a light theme too, while the rest of the page follows the theme.

These are about notes, hints and trials:

- **No arrow is ever both folded and crossed out.** Crossing out a crease smooths it out, and folding
  at a cross removes it. A right-click crosses out whichever tool is in hand.
- **Dots and crosses are work,** to undo, save and start over, but never decide whether a banner is
  finished. A finished banner shows no crosses, and keeps neither.
- **Until the creases are right, a hint is about one arrow.** That's a right one that's crossed out, or
  else a wrong one that's folded, or else one that the crosses leave no folding without, or else the
  wrong one with the earliest reason. Ties go to the arrows under the sheet, and then to the lowest.
- **A wrong arrow's reason is the first that's true of a clash, no partner and a trial.** Of several
  clashing pairs, the hint names the one nearest the crease.
- **Every reason, and every step of a trial, is true.** Following hints from any sheet, with any
  crosses, finishes the banner.
- **A trial goes through every whole folding** that has its crease, no clash and no cross, in the order
  of their arrows. Each starts blank, and ends at its first fault.
- **Watching a trial changes no work,** nor what Undo and Redo will do. The game's keys do nothing
  meanwhile. It closes if another tab changes the sheet.

And these are about what's saved:

- **Two tabs on one puzzle show the same sheet,** through Start over, finishing and cutting again.
  Where another tab has saved that puzzle, its sheet wins, even over work that there was no room to
  save, and Undo is cleared. A tab that has missed a save catches up when it's next shown, or at its
  next move, which is then dropped.
- **What there was no room to save is tried again** at each later move or change of puzzle, on every
  puzzle, beside what other tabs have saved.
- **A banner that any tab finished hangs, once.** Nothing is saved over a finished sheet until its
  banner is saved, though Cut it again still clears the screen. Meanwhile every tab hangs that banner,
  warns of it and tries to save it, as does a reload.
- **One warning shows for as long as any move or banner is unsaved,** in place of the line under the
  title. It can't be dismissed. Which puzzle is open isn't work, so that alone brings no warning.
- **A saved banner that's unfinished or can't be read doesn't hang,** and hides no other. It stays in
  storage, in case a newer version wrote it. Unfinished work that can't be read is dropped, for that
  puzzle alone.

## The code

| In site/src | What it has |
|-|-|
| rules/ | The puzzle's logic, with no vars or views. Its longer proofs are in rules/proofs/ |
| game.stet | The open puzzle, the work on it, and its history |
| presses.stet, fingers.stet, keys.stet | What the mouse, a finger and the keys do |
| double_press.stet, mid_press.stet | Which presses are ignored, after a dialog closes or the puzzle changes |
| hints.stet, trials.stet | The hint and the trial that are on show |
| saved.stet | All reading and writing of storage. rules/unsaved.stet decides when another tab wins |
| art/ | The colors, and the SVG outlines of the holes and the banners |
| views/ | The board, the string and the dialogs, each with its styles |
| playing.tests, pressing.tests, rules/helpers.tests | The tests' helpers, which count rows and columns from 1 |
| rules/old_saves.tests | What older versions saved |

In the code, a finished sheet is *solved*, and its puzzle is *hung* once its banner is on the string.
A solved sheet whose banner isn't saved is *unhung*. The spec functions and the tests' slow models look
like copies of the rules on purpose, and must stay apart from the code that they check.

The page uses Stet's look, icons, dialog, toasts, tooltips, shortcuts and undo. It leaves out
widgets/tabs for the four sizes, since a tab is selected as the arrow keys pass over it, and each would
set and open a puzzle. The warning isn't a toast, since one can be dismissed, and would lie over the
tools. A trial doesn't use extra/zoomable, since the whole spare sheet fits a phone, and a pinch zooms
the page. Holding doesn't use extra/gestures, which has no long press.
