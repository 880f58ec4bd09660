# Cuts in the Folded Banner

A papel picado logic puzzle, as a web page. A sheet of tissue paper was folded unevenly, snipped and
opened again. You're told how many creases it has, and how many holes are in some of its rows and
columns. Find the creases and the cuts, and the banner joins the string across the top of the page.

- **Fold** by pressing an arrow under or beside the sheet, with the Cut tool. Counts mirror each other
  across a crease.
- **Cut** by clicking or dragging. The scissors go through every layer.
- **Keep** a cell whole with a dot, by right-clicking, by holding a finger on it, or with the Keep
  tool. Dots are only notes.
- **Cross out** an arrow that you've ruled out, in the same three ways. Crosses are only notes too.
- **Hint** explains one step, and takes it if you press again. Where only cutting shows that a crease
  is wrong, **Show me** tries it on a spare sheet.
- The arrow keys, Space, C, K, H and Ctrl+Z do the same from a keyboard.

There are four sizes, with 9,999 numbered puzzles in each. A link such as `?banner=patio-12` gives
anyone the same one. Your work and your string are saved in the browser, and a finished banner can be
saved as an SVG file.

It's written in Stet, whose pages are experimental. It has only been tried in Chromium.

    stet run --watch    # serves it at http://127.0.0.1:8080, and needs Node 22.15 or later
    stet test           # checks the code and runs its tests
    stet prove          # proves its claims
    stet release        # writes the site to site/dist

## Limits

- The same holes may come up under two numbers, as in Doorways No. 104 and 169.
- A browser that's killed may lose its last minute, and two tabs that save within milliseconds may
  lose one change.
- A saved banner that was edited by hand may hang.
- Unfinished work that can't be read is dropped.
- The warning that work isn't saved may scroll out of sight.
- Another tab's save of the same puzzle wins over a drag that's under way.

## The rules

1. Cells that lay on top of one another are all cut or all whole.
2. The paper that's left is one piece, joined by the sides of its cells. A corner doesn't hold.
3. Each number is the count of holes in its row or column of the open sheet.
4. No puzzle is explained by two different sets of creases, or by two different sets of cuts.

The brief left these open, so they were decided here:

- **A fold turns in one edge as a flap, and opposite flaps never meet.** That's what makes every fold
  uneven, and every snip one, two or four holes. Pleats and rolls would make three, and aren't used.
  A new crease replaces one that it would overlap, or one that it would make too many.
- **The number of creases each way is one of the clues.** Without it rule 4 could never hold, since
  the same holes could always be cut one by one in a flat sheet.
- **A banner is only finished when its creases are in place,** as well as its holes.
- The hem, the scallops and the fine lace are added to a finished banner as decoration, and aren't
  counted as holes.
- **Next banner** leads to the next puzzle of that size that isn't on the string, and No. 1 comes
  after No. 9999.
- **A touch with two or more fingers marks nothing,** and only zooms. The second finger takes back
  what the first has marked, unless that finished the banner. So a finger's marks are saved, and
  become a step to undo, when it lifts or is interrupted.

About holding a finger down:

- **A hold leaves the same sheet as a right-click there would, and one Undo takes it back,** with any
  drag that follows it. It acts after half a second, on the sheet as it was before the touch. Holding
  longer and lifting do nothing more.
- **A quick tap or drag leaves the same sheet as the mouse's would.** A finger that lifts, or leaves its
  cell or arrow, within the half second never holds. An arrow is left when the finger leaves the place
  on the screen where it was touched, even if the page scrolls along.
- **A hold never does what a tap would as well.** A tap's mark shows as the finger lands, and a hold
  takes it back. A mark that would finish the banner waits until the finger lifts or drags on.
- **A hold is a finger's mark like any other,** on an arrow too, so a second finger takes it back.
  A key that makes a move, or another tab's save, ends the wait for one.

About crosses, hints and trials:

- **No arrow is ever both folded and crossed out.** Crossing out a crease smooths it out, and folding
  at a cross removes it. A right-click crosses out whichever tool is in hand.
- **Crosses are work,** to undo, save and start over, but never decide whether a banner is finished.
  A finished banner shows none, and keeps none.
- **A wrong arrow's reason** is the first that's true of a clash, no partner and a trial. Of several
  clashing pairs, the hint names the one nearest the crease.
- **Until the creases are right, a hint is about one arrow:** a right one that's crossed out, or else
  a wrong one that's folded, or else one that the crosses leave no folding without, or else the wrong
  one with the earliest reason. Ties go to the arrows under the sheet, and then to the lowest number.
- **Every reason, and every step of a trial, is true.** Following hints from any sheet, with any
  crosses, finishes the banner.
- **A trial goes through every whole folding** that has its crease, no clash and no cross, in the order
  of their arrows. Each starts blank, and ends at its first fault.
- **Watching a trial changes no work,** nor what Undo and Redo will do. The game's keys do nothing
  meanwhile. It closes if another tab changes the sheet.

And about what's saved:

- **A number always stands for the same puzzle,** since links and saved work rely on that.
- **Two tabs on one puzzle show the same sheet,** through Start over, finishing and cutting again.
  Taking over the other tab's work clears Undo. A tab that has missed some catches up when it's next
  shown, or at its next move, which is then dropped.
- **What there was no room to save is tried again** at each later move or change of puzzle, on every
  puzzle, beside what other tabs have saved. Where another tab has saved the same puzzle meanwhile,
  its sheet wins. A banner that either tab finished hangs, once.
- **Nothing is saved over a finished sheet until its banner is saved.** Cut it again still clears the
  screen. Meanwhile every tab hangs that banner, warns of it, and tries to save it, as does a reload.
- **One warning shows for as long as any move or banner is unsaved,** in place of the line under the
  title. It can't be dismissed. Which puzzle is open isn't work, so that alone brings no warning.
- **A saved banner that's unfinished or can't be read doesn't hang,** and hides no other. It stays in
  storage, in case a newer version wrote it. Unfinished work that can't be read is dropped, for that
  puzzle alone.

## What's proved

These hold for every input. The claims are in site/src/rules. They're about calls that return, so
nothing here proves that the solver, the setter or a trial ends.

- **Stacked cells always match,** on the player's sheet as on the setter's. Two cells are stacked
  just when the creases mirror one onto the other (sheet.stet, fold.stet).
- **A snip makes one, two or four new holes,** as many as there are cells in its stack. That's the
  number by which a hole's shape is chosen (sheet.stet, fold.stet).
- **A sheet is called finished exactly when** it has the right number of creases, meets every count,
  and has paper left, no part of which can be lifted away from the rest (verdict.stet, pieces.stet).
- **Every puzzle has an answer, and only one.** Any sheet that explains its clues, folded in any way
  that the flaps allow, has the same creases and the same holes. The setter's drafts are each
  checked, and what's proved is that this check lets no other kind of puzzle through (puzzle.stet).
  A puzzle also has its size's width, height and number of creases (setter.stet).
- **Once the creases are right, no cell has to be guessed,** in whatever order a player makes right
  marks (puzzle.stet, solver.stet).
- **Every folding that the clues allow can be made,** from any other, by pressing the arrows of the
  missing creases. An arrow makes or smooths out its own crease, and only removes another that can't
  stay beside a new one (attempt.stet, fold.stet).
- **Marking a cell changes its stack and nothing else,** and moving a crease forgets no mark
  (attempt.stet).
- **Crossing out an arrow changes only that arrow,** smooths out its crease and forgets no mark.
  Folding takes away that arrow's cross, and no other. Neither leaves an arrow both folded and crossed
  out (attempt.stet).
- **A hold on a cell gives its stack the other tool's mark, or takes that mark away,** and one on an
  arrow makes or takes away its cross and smooths out its crease. It changes nothing else, never
  folds, and never leaves its cell as a tap would (tool.stet). Telling a hold from a tap, and giving
  this rule the sheet from before the touch, are only tested.
- **A sheet that's judged to have a fault can't be finished** without moving a crease or taking back
  a mark, and the fault that's named is really there (verdict.stet). The reverse isn't so, since a
  wrong move may not show at once. No sheet can be finished while a crease is missing, so it's only
  tested that right marks are never faulted then.
- **A count is broken exactly when** its line has too many holes, too little room, or an odd number
  to go with only pairs to cut, or lies on a different count. It's met exactly when it isn't broken
  and has its holes. An echo is right if the creases are (tally.stet).
- **The loose paper is all but one whole piece,** and no piece is larger than that one (pieces.stet).
- **There's always a hint until the banner is finished, and it's right,** with any crosses. It names a
  wrong cross, a wrong arrow, a missing crease, a wrong mark, or one or more blank cells with their
  right mark and a true reason. A cell that it calls walled off has no way through to any kept paper.
  Following it puts something right, and spoils no arrow until the creases are in place, nor any
  crease or mark after that (hint.stet). Putting the reasons into words is only tested.
- **The reason that's given for a crease is true, and no earlier one is.** A clash is two given counts
  that differ, and that the flap stacks. No partner lists just the arrows that fit opposite, and each
  is crossed out or has a clash. A crease is only folded if the crosses leave no folding without it,
  and no reason is given while a cross is wrong. Hints about arrows come in the order above
  (reasons.stet, hint.stet). How ties are broken, and which clashing pair is named, are only tested.
- **A trial has just the foldings** with its crease, no clash and no cross, and there's at least one.
  That each comes once, and their order, are only tested (trial.stet, reasons.stet).
- **Each step of a trial is true, and it stops at its first fault.** It starts blank. A step marks only
  blank cells and their stacks, where the other mark would show the fault that's given as the reason.
  It's never stuck before it reaches a fault, which is really on that sheet (trial.stet, puzzle.stet).
  Showing each step with its own sheet is only tested.
- **Every banner is a finished sheet of its size,** by the clues that it keeps, even one that's read
  from storage (banner.stet). That those are its number's clues is only tested. Setting every puzzle
  on the string at each visit would be too slow, so a saved banner is trusted about its clues, and
  one whose number or clues were edited by hand can still hang.
- **Hanging a banner takes down no other puzzle's,** and a puzzle that's solved twice hangs once
  (banner.stet).
- **Putting a sheet among the saved ones changes no other puzzle's,** and changes nothing if that
  puzzle's saved sheet is finished and has no saved banner (progress.stet, unsaved.stet). That the
  sheet is put there otherwise is only tested.
- **Catching up with what's saved never drops a tab's unsaved banner,** until the saved string has
  one for its puzzle (unsaved.stet). Giving these rules what's really stored, and writing their
  answers, is only tested.
- **The search for the next puzzle** passes over none that's still to do, and only ends on a
  finished one if all of that size are (level.stet).

## What's only tested

- That the setter finds a puzzle at all, and which puzzle a number stands for. The gate pins 52 of
  each size. `slow/every_puzzle.sh` sets and pins all 39,996 in about four minutes, and runs all
  their trials. It should be run after any change to the rules or the toolchain.
- That the claims mean what the brief does. A brute-force search that shares none of the rules' code
  finds the same answer to 25 puzzles of each size, and judges every cut of some small sheets. It
  also checks what hints say of each crease, in 10 of each size. There a plain model of the arrows
  picks the same hints, reasons and foldings, from random creases and crosses.
- Reading and writing what's saved: damaged entries, banners from the first version, work from before
  there were crosses, a full browser, one with room for a sheet but not its banner, and two tabs,
  even if one misses the other's saves. A plain model says what two tabs show and save, and when they
  warn. The tabs take turns in the tests.
- That watching a trial changes no work, and that another tab's move closes it.
- That a touch of several fingers changes nothing. The fingers are Chromium's, and no real phone's.
- That a hold saves just what a right-click does, that one Undo takes it back, and that a quick tap or
  drag saves what the left button does. A phone and a laptop make the same random moves. Chromium's
  fingers bring up no menu and select no text, so that a hold keeps those away is untested.
- Everything on the page: what it draws and says, that it has an arrow for every crease, which fault
  it names first, the colors, stripes and shapes that it gives to the rules' answers, dragging, the
  keyboard, undo, links, downloads and where the warning lies. The animations, and that a pinch
  still zooms, were only looked at. No screen reader was tried.

## What's checked as it runs

- That a saved fold's flaps don't meet, that no saved arrow is both folded and crossed out, and that
  saved work fits its puzzle. Other work is ignored.
- That the setter's last draft is a sound puzzle, and that a solved sheet makes a banner. The page
  reports an error if either isn't so.

## The code

| In site/src | |
|-|-|
| rules/ | The puzzle, with no vars or views: folds, sheets, clues, the solver, the setter, reasons, hints, trials, tools, banners, and how unsaved work joins what's saved. Its longer lemmas are in rules/proofs/ |
| game.stet, hints.stet, trials.stet, saved.stet, keys.stet, fingers.stet | The page's state, and what changes it |
| art/ | The colors, and the SVG outlines of the holes and the banners |
| views/ | The board, the string and the dialogs, each with its styles |

It uses Stet's look, icons, dialog, toasts, tooltips, shortcuts and undo. It leaves out widgets/tabs
for the four sizes, since a tab is selected as the arrow keys pass over it, and each would set and
open a puzzle. The warning isn't a toast, since one can be dismissed, and would lie over the tools.
A trial doesn't use extra/zoomable, since the whole spare sheet fits a phone, and a pinch zooms the page.
Holding doesn't use extra/gestures, which has no long press.
