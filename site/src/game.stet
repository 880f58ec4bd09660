// The puzzle that's open, and the player's work on it.
import router
import extra/undo
import ./rules/attempt { Attempt }
import ./rules/banner { Banner }
import ./rules/fold { Crease }
import ./rules/grid { Cell }
import ./rules/level { PuzzleId }
import ./rules/press { Point, Press }
import ./rules/setter { set_puzzle }
import ./rules/sheet { Mark }
import ./rules/tool { Target, Tool, after_hold }
import ./rules/verdict { verdict }
import ./saved

// A drag does to each cell what it did to the first, but only if it finds the same mark there.
data Drag { from: Mark, to: Mark, press: Press }

// A finger may turn out to be the start of a pinch. So its marks are only on the screen, and not
// saved or in the history, until it's settled. `before_touch` is the work that it began on.
data Stroke {
  pointer: Int,
  drag: Drag?,  // A finger on an arrow has none.
  before_touch: Attempt? = none,
  resting_on: Target? = none,  // Where a finger landed, for as long as it may yet be a hold.
}

pub var id = linked_puzzle() else saved.last_played
pub live puzzle = set_puzzle(@id.level, @id.number)
pub live clues = @puzzle.clues

pub var attempt = saved.attempt_at(@id, @clues)
pub live sheet = @attempt.sheet()
pub live standing = verdict(@sheet, @clues)
pub live is_solved = @standing is :solved

// The banner on the table, if it was finished since its puzzle was opened.
pub var just_finished: Banner? = none

pub var tool = Tool.scissors
var stroke: Stroke? = none
var history = undo.History<Attempt>.new()

pub live can_undo = @history.can_undo()
pub live can_redo = @history.can_redo()

fn linked_puzzle() -> PuzzleId? { PuzzleId.from_slug(try router.query("banner")) }

pub fn open(id: PuzzleId) {
  if id == @id { return }
  settle_stroke()
  @id = id
  saved.open(id, @clues)
  take_up(saved.attempt_at(id, @clues))
  router.replace("?banner={id.slug()}")
}

fn take_up(work: Attempt) {
  @attempt = work
  @stroke = none
  @just_finished = none
  @history.clear()
}

live other_tabs =
  saved.watch(on.change: if saved.catch_up(@id, @clues) is some(theirs) { take_up(theirs) })

task start_saving { saved.start(@id, @clues) }

// A puzzle opens solved but not hung if an older version had no room for its banner. That's
// finished here as if by its last snip, so that the player gets to see it.
task finish_on_opening {
  restart on @id

  if @is_solved and not saved.hung.has(@id) { end_move() }
}

pub fn pick_up(tool: Tool) { @tool = tool }

// Makes a change that's one step of the history. A finished sheet is safe from a stray click.
pub fn take_step(change: fn(edit Attempt)) {
  settle_stroke()
  if @is_solved { return }
  @history.change(edit @attempt, change)
  end_move()
}

// Every move ends here. It stands unless another tab's sheet wins, and may finish the banner.
fn end_move() {
  banner = if @is_solved { some(make_banner()) } else { none }
  if saved.save(@id, @clues, @attempt, banner) is some(theirs) { return take_up(theirs) }
  if banner is none { return }
  @stroke = none
  @history.clear()
  @just_finished = banner
}

fn make_banner() -> Banner {
  Banner.of(@id, @clues, @attempt.without_notes()) else panic("a solved sheet makes a banner")
}

pub fn open_next() { open(@id.first_not_in(saved.hung)) }

pub fn press_arrow(arrow: Crease, tool: Tool) {
  given = @clues
  match tool {
    :scissors => take_step(it => it.toggle_crease(arrow, given))
    :pencil => take_step(it => it.toggle_cross(arrow))
  }
}

pub fn use_tool(cell: Cell, tool: Tool) {
  mark = tool.mark_over(@sheet.at(cell))
  take_step(it => it.mark(cell, mark))
}

pub fn begin_stroke(pointer: Int, landing: Point, tool: Tool) {
  press = Press(landing, @sheet.creases)
  cell = press.cell
  from = @sheet.at(cell)
  use_tool(cell, tool)

  // There's no step to go on with if the sheet is finished, or has given way to another tab's.
  if not @can_undo { return }
  @stroke = Stroke { pointer, drag: Drag { from, to: @sheet.at(cell), press } }
}

pub fn begin_touch(pointer: Int, landing: Point, tool: Tool) {
  settle_stroke()
  if @is_solved { return }
  press = Press(landing, @sheet.creases)
  cell = press.cell
  from = @sheet.at(cell)
  to = tool.mark_over(from)
  before = @attempt
  drag = Drag { from, to, press }
  @stroke = Stroke { pointer, drag, before_touch: before, resting_on: :cell(cell) }
  @attempt.mark(cell, to)

  // A finished banner can't be taken back, so that mark waits until the touch is no hold.
  if @is_solved { @attempt = before }
}

// A tap on an arrow is its click, so only a hold marks anything in this stroke.
pub fn touch_arrow(pointer: Int, arrow: Crease) {
  settle_stroke()
  if @is_solved { return }
  @stroke = Stroke { pointer, drag: none, before_touch: @attempt, resting_on: :arrow(arrow) }
}

// A finger has rested for long enough. A drag goes on from what this leaves, in the same step.
pub fn hold() {
  var touch = @stroke else return
  target = touch.resting_on.take() else return
  @attempt = after_hold(touch.before_touch else return, target, @tool)
  if target is :cell(cell) and edit touch.drag is some(drag) { drag.to = @sheet.at(cell) }
  @stroke = touch
  if @is_solved { settle_stroke() }
}

// The finger is a tap or a drag after all, so its first mark stands, even one that was waiting.
fn stop_resting() {
  touch = @stroke else return
  @stroke = Stroke { ..touch, resting_on: none }
  if touch.resting_on is some(:cell(cell)) and touch.drag is some(drag) {
    @attempt.mark(cell, drag.to)
  }
}

// The rest of a drag is part of the step that its first cell began.
pub fn extend_stroke(pointer: Int, point: Point) {
  under_way = @stroke else return
  var drag = under_way.drag else return
  if under_way.pointer != pointer { return }
  passed = drag.press.move_to(point, @sheet.creases)
  @stroke = Stroke { ..under_way, drag }
  if not drag.press.has_left { return }
  stop_resting()
  for square in passed {
    if @is_solved { break }
    cell = square.cell_of(@sheet.creases) else continue
    if @sheet.at(cell) == drag.from { @attempt.mark(cell, drag.to) }
  }

  if under_way.before_touch is none {
    if not passed.is_empty() { end_move() }
  } else if @is_solved {
    settle_stroke()
  }
}

pub fn end_stroke(pointer: Int) {
  if @stroke?.pointer == pointer { settle_stroke() }
}

// Ends the drag, and keeps what it has marked.
pub fn settle_stroke() {
  stop_resting()
  before = @stroke.take()?.before_touch else return
  if before == @attempt { return }
  @history.record(before)
  end_move()
}

pub fn take_back_touch() {
  @attempt = @stroke?.before_touch else return
  @stroke = none
}

pub fn start_over() {
  settle_stroke()
  @just_finished = none
  if not @is_solved { @history.record(@attempt) }
  @attempt = Attempt(@clues)
  end_move()
}

pub fn undo_step() {
  settle_stroke()
  if @history.undo(edit @attempt) { end_move() }
}

pub fn redo_step() {
  settle_stroke()
  if @history.redo(edit @attempt) { end_move() }
}
