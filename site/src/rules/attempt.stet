// The player's work on a puzzle.
import json { Json }
import ./clues { Clues }
import ./fold { Crease, Creases, creases_settle_the_folding }
import ./grid { Cell }
import ./sheet { Mark, Sheet }

part proofs/attempt

// Each mark is remembered where it was made, and goes through whatever lies on that cell now. So
// the player can try another crease and come back without losing anything.
pub data Attempt is Json {
  creases: Creases,
  cuts: List<Cell> = [],
  keeps: List<Cell> = [],
  crosses: List<Crease> = [],
}
  // No arrow is ever both folded and crossed out.
  where crosses.all(cross => not creases.has_crease(cross))

pub fn Attempt.new(clues: Clues) -> Attempt {
  claim result.is_untouched()
  claim if clues.column_creases >= 0 and clues.row_creases >= 0 { result.fits(clues) }

  Attempt { creases: Creases.flat(clues.width, clues.height) }
}

// Saved work may have been edited by hand, or be from another version of the page.
pub fn Attempt.fits(self, clues: Clues) -> Bool {
  @creases.width() == clues.width
    and @creases.height() == clues.height
    and @creases.columns.crease_count() <= clues.column_creases
    and @creases.rows.crease_count() <= clues.row_creases
    and @cuts.all(cell => @creases.has(cell))
    and @keeps.all(cell => @creases.has(cell))
    and @crosses.all(cross => clues.has_arrow(cross))
}

pub fn Attempt.is_untouched(self) -> Bool {
  @creases.list().is_empty() and @cuts.is_empty() and @keeps.is_empty() and @crosses.is_empty()
}

// Dots and crosses are only notes, which a finished banner doesn't keep.
pub fn Attempt.without_notes(self) -> Attempt { Attempt { ..self, keeps: [], crosses: [] } }

// If a new crease lays a snip on a kept cell, the scissors win.
pub spec fn mark_at(attempt: Attempt, cell: Cell) -> Mark {
  if any cut in attempt.cuts { attempt.creases.are_stacked(cut, cell) } { return :cut }
  if any kept in attempt.keeps { attempt.creases.are_stacked(kept, cell) } { :kept } else { :blank }
}

pub fn Attempt.sheet(self) -> Sheet {
  claim result.creases == @creases
  claim every cell: Cell { result.at(cell) == mark_at(self, cell) }

  var sheet = Sheet(@creases)
  mark_all(edit sheet, @keeps, :kept)
  mark_all(edit sheet, @cuts, :cut)
  sheet
}

fn mark_all(edit sheet: Sheet, cells: [Cell], mark: Mark) {
  claim sheet.creases == old sheet.creases
  claim every other: Cell {
    sheet.at(other)
      == if any cell in cells { sheet.creases.are_stacked(cell, other) } {
        mark
      } else {
        (old sheet).at(other)
      }
  }

  for cell in cells { sheet.mark(cell, mark) }
}

pub fn Attempt.mark(edit self, cell: Cell, mark: Mark) {
  // It changes that whole stack, and nothing else.
  claim @creases == old @creases and @crosses == old @crosses
  claim every other: Cell {
    mark_at(self, other)
      == if @creases.are_stacked(cell, other) { mark } else { mark_at(old self, other) }
  }

  claim every clues: Clues {
    if (old self).fits(clues) and @creases.has(cell) { @fits(clues) }
  }

  creases = @creases
  @cuts.retain(other => not creases.are_stacked(cell, other))
  @keeps.retain(other => not creases.are_stacked(cell, other))
  match mark {
    :cut => @cuts.push(cell)
    :kept => @keeps.push(cell)
    :blank => {}
  }
}

pub fn Attempt.toggle_crease(edit self, crease: Crease, clues: Clues) {
  claim never panics
  claim @cuts == old @cuts and @keeps == old @keeps
  claim @creases.of(crease.axis)
    == (old @creases).of(crease.axis).toggled(crease.after, clues.crease_count(crease.axis))
  claim @creases.of(crease.axis.other()) == (old @creases).of(crease.axis.other())

  claim every other: Crease {
    @crosses.has(other) == (other != crease and (old @crosses).has(other))
  }

  // Work that didn't fit would be thrown away at the next visit.
  claim if (old self).fits(clues) { @fits(clues) }

  @crosses.retain(other => other != crease)
  fold = @creases.of(crease.axis).toggled(crease.after, clues.crease_count(crease.axis))
  match crease.axis {
    :columns => @creases.columns = fold
    :rows => @creases.rows = fold
  }
}

pub fn Attempt.toggle_cross(edit self, arrow: Crease) {
  // It never leaves an arrow folded and crossed out, which the type's own check would stop.
  claim never panics
  claim @cuts == old @cuts and @keeps == old @keeps
  claim every other: Crease {
    @crosses.has(other) == ((old @crosses).has(other) != (other == arrow))
  }

  // It smooths out its own crease, if that's made, and no other.
  claim every other: Crease {
    @creases.has_crease(other) == (other != arrow and (old @creases).has_crease(other))
  }

  claim every clues: Clues {
    if (old self).fits(clues) and clues.has_arrow(arrow) { @fits(clues) }
  }

  if @crosses.has(arrow) { return @crosses.retain(other => other != arrow) }
  @creases = @creases.without(arrow)
  @crosses.push(arrow)
}
