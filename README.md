# Cuts in the Folded Banner

A papel picado logic puzzle, as a web page. A sheet of tissue paper was folded unevenly, snipped and
opened again. You're told how many creases it has, and how many holes are in some of its rows and
columns. Find the creases and the cuts, and the banner joins the string across the top of the page.

- **Fold** by pressing an arrow under or beside the sheet. Counts mirror each other across a crease.
- **Cut** by clicking or dragging. The scissors go through every layer.
- **Keep** a cell whole with a dot, by right-clicking or with the Keep tool. Dots are only notes.
- **Hint** explains one step, and takes it if you press again.
- The arrow keys, Space, C, K, H and Ctrl+Z do the same from a keyboard.

There are four sizes, with 9,999 numbered puzzles in each. A link such as `?banner=patio-12` gives
anyone the same one. Your work and your string are saved in the browser, and a finished banner can be
saved as an SVG file.

It's written in Stet, whose pages are experimental. It has only been tried in Chromium.

    stet run --watch    # serves it at http://127.0.0.1:8080, and needs Node 22.15 or later
    stet test           # checks the code and runs its tests
    stet prove          # proves its claims
    stet release        # writes the site to site/dist

## The rules

1. Cells that lay on top of one another are all cut or all whole.
2. The paper that's left is one piece, joined by the sides of its cells. A corner doesn't hold.
3. Each number is the count of holes in its row or column of the open sheet.
4. No puzzle is explained by two different sets of creases, or by two different sets of cuts.

The brief left these open, so they were decided here:

- **A fold turns in one edge as a flap, and opposite flaps never meet.** That's what makes every fold
  uneven, and every snip one, two or four holes. Pleats and rolls would make three, and aren't used.
  A new crease replaces one that it would overlap, or one that it would make too many.
- **The number of creases each way is one of the clues.** Without it rule 4 could never hold, since
  the same holes could always be cut one by one in a flat sheet.
- **A banner is only finished when its creases are in place,** as well as its holes.
- The hem, the scallops and the fine lace are added to a finished banner as decoration, and aren't
  counted as holes.

## What's proved

These hold for every input. The claims are in site/src/rules.

- **Stacked cells always match,** on the player's sheet as on the setter's. Two cells are stacked
  just when the creases mirror one onto the other (sheet.stet, fold.stet).
- **A sheet is called finished exactly when** it has the right number of creases, meets every count,
  and has paper left, no part of which can be lifted away from the rest (verdict.stet, pieces.stet).
- **Every puzzle has an answer, and only one.** Any sheet that explains its clues, folded in any way
  that the flaps allow, has the same creases and the same holes. The setter's drafts are each
  checked, and what's proved is that this check lets no other kind of puzzle through (puzzle.stet).
- **A sheet that's judged to have a fault can't be finished** without moving a crease or taking back
  a mark (verdict.stet). The reverse isn't so, since a wrong move may not show at once.
- **A hint to cut or keep a cell agrees with the answer,** and a hint to take back a mark is about
  one that's wrong (hint.stet).
- **Marking a cell changes its stack and nothing else,** and moving a crease forgets no mark
  (attempt.stet).
- **Hanging a banner takes down no other puzzle's,** and a puzzle that's solved twice hangs once
  (banner.stet).

## What's only tested

- That the setter finds a puzzle at all. The gate tries a few of each size, and compares the smallest
  with a brute-force search that shares none of the rules' code. `slow/every_puzzle.sh` sets all
  39,996, and should be run after any change to the setter or the solver. Such a change may also
  alter which puzzle a number stands for.
- That a snip makes one, two or four holes, which is tried for every way to fold the largest sheet.
- That there's always a hint, that the hints about creases are right, and that following them ends in
  the answer.
- Everything on the page: what it draws and says, which fault it names, the colors of the counts,
  dragging, the keyboard, undo, saving, links and downloads. The animations were only looked at.

## The code

| In site/src | |
|-|-|
| rules/ | The puzzle, with no vars or views: folds, sheets, clues, the solver, the setter and hints |
| game.stet, hints.stet, saved.stet, keys.stet | The page's state, and what changes it |
| art/ | The colors, and the SVG outlines of the holes and the banners |
| views/ | The board, the string and the dialogs, each with its styles |

It uses Stet's look, icons, dialog, toasts, tooltips, shortcuts and undo. It leaves out widgets/tabs
for the four sizes, since a tab is selected as the arrow keys pass over it, and each would set and
open a puzzle.
