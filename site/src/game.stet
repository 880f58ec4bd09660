// The puzzle that's open, and the player's work on it.
import extra/undo
import ./rules/attempt { Attempt }
import ./rules/fold { Crease }
import ./rules/grid { Cell }
import ./rules/level { PuzzleId }
import ./rules/setter { set_puzzle }
import ./rules/sheet { Mark }

pub table Tool | mark: Mark {
  scissors     | :cut
  pencil       | :kept
}

pub fn Tool.other(self) -> Tool {
  if self is :scissors { :pencil } else { :scissors }
}

// A drag does to each cell what it did to the first, but only if it finds the same mark there.
data Stroke { pointer: Int, from: Mark, to: Mark, last: Cell }

pub var id = PuzzleId { level: :doorway, number: 1 }
pub live puzzle = set_puzzle(@id.level, @id.number)
pub live clues = @puzzle.clues

pub var attempt = Attempt(@clues)
pub live sheet = @attempt.sheet()

pub var tool = Tool.scissors
var stroke: Stroke? = none
var history = undo.History<Attempt>.new()

pub live can_undo = @history.can_undo()
pub live can_redo = @history.can_redo()

pub fn pick_up(tool: Tool) { @tool = tool }

// Begins one step of the history.
fn begin_step() {
  @stroke = none
  @history.record(@attempt)
}

pub fn toggle_crease(crease: Crease) {
  begin_step()
  @attempt.toggle_crease(crease, @clues)
}

// A tool takes away its own mark, and replaces any other.
pub fn use_tool(cell: Cell, tool: Tool) {
  begin_step()
  @attempt.mark(cell, if @sheet.at(cell) == tool.mark { :blank } else { tool.mark })
}

pub fn begin_stroke(pointer: Int, cell: Cell, tool: Tool) {
  from = @sheet.at(cell)
  use_tool(cell, tool)
  @stroke = Stroke { pointer, from, to: @sheet.at(cell), last: cell }
}

pub fn extend_stroke(pointer: Int, cell: Cell) {
  drag = @stroke else return
  if drag.pointer != pointer or drag.last == cell { return }
  @stroke = Stroke { ..drag, last: cell }
  for passed in drag.last.way_to(cell) {
    if @sheet.at(passed) == drag.from { @attempt.mark(passed, drag.to) }
  }
}

pub fn end_stroke(pointer: Int) {
  if @stroke?.pointer == pointer { @stroke = none }
}

pub fn start_over() {
  begin_step()
  @attempt = Attempt(@clues)
}

pub fn undo_step() {
  @stroke = none
  @history.undo(edit @attempt)
}

pub fn redo_step() {
  @stroke = none
  @history.redo(edit @attempt)
}
