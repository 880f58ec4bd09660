// The puzzle that's open, and the player's work on it.
import router
import extra/undo
import ./rules/attempt { Attempt }
import ./rules/banner { Banner }
import ./rules/fold { Crease }
import ./rules/grid { Cell }
import ./rules/level { PuzzleId }
import ./rules/setter { set_puzzle }
import ./rules/tool { Tool }
import ./rules/verdict { verdict }
import ./saved

// A step that's only on the screen, and is neither saved nor in the history yet.
pub data Sketch { before: Attempt, work: Attempt }

// A step that a press may add to, until the next move. The mouse's is recorded from the start. A
// finger's is only sketched, since it may turn out to be a hold, or the start of a pinch.
type OpenStep = recorded | sketched(Sketch)

pub var id = linked_puzzle() else saved.last_played
pub live puzzle = set_puzzle(@id.level, @id.number)
pub live clues = @puzzle.clues

pub var attempt = saved.attempt_at(@id, @clues)
pub live sheet = @attempt.sheet()
pub live standing = verdict(@sheet, @clues)
pub live is_solved = @standing is :solved

// The banner on the table, if it was finished since its puzzle was opened.
pub var just_finished: Banner? = none

pub var tool = Tool.scissors
var history = undo.History<Attempt>.new()
var open_step: OpenStep? = none

pub live can_undo = @history.can_undo()
pub live can_redo = @history.can_redo()
pub live can_add_to_step = @open_step is some(:recorded)
pub live sketch: Sketch? = if @open_step is some(:sketched(open)) { open } else { none }

fn linked_puzzle() -> PuzzleId? { PuzzleId.from_slug(try router.query("banner")) }

pub fn open(id: PuzzleId) {
  if id == @id { return }
  close_step()
  @id = id
  saved.open(id, @clues)
  take_up(saved.attempt_at(id, @clues))
  router.replace("?banner={id.slug()}")
}

fn take_up(work: Attempt) {
  @attempt = work
  @open_step = none
  @just_finished = none
  @history.clear()
}

live other_tabs =
  saved.watch(on.change: if saved.catch_up(@id, @clues) is some(theirs) { take_up(theirs) })

task start_saving { saved.start(@id, @clues) }

// A puzzle opens solved but not hung if an older version had no room for its banner. That's
// finished here as if by its last snip, so that the player gets to see it.
task finish_on_opening {
  restart on @id

  if @is_solved and not saved.hung.has(@id) { end_move() }
}

pub fn pick_up(tool: Tool) { @tool = tool }

// Makes a change that's one step of the history. A finished sheet is safe from a stray click.
pub fn take_step(change: fn(edit Attempt)) {
  close_step()
  if @is_solved { return }
  @history.change(edit @attempt, change)
  end_move()
}

// Every move ends here. It stands unless another tab's sheet wins, and may finish the banner.
fn end_move() {
  banner = if @is_solved { some(make_banner()) } else { none }
  if saved.save(@id, @clues, @attempt, banner) is some(theirs) { return take_up(theirs) }
  if banner is none { return }
  @open_step = none
  @history.clear()
  @just_finished = banner
}

fn make_banner() -> Banner {
  Banner.of(@id, @clues, @attempt.without_notes()) else panic("a solved sheet makes a banner")
}

pub fn open_next() { open(@id.first_not_in(saved.hung)) }

pub fn press_arrow(arrow: Crease, tool: Tool) {
  given = @clues
  match tool {
    :scissors => take_step(it => it.toggle_crease(arrow, given))
    :pencil => take_step(it => it.toggle_cross(arrow))
  }
}

pub fn use_tool(cell: Cell, tool: Tool) {
  mark = tool.mark_over(@sheet.at(cell))
  take_step(it => it.mark(cell, mark))
}

pub fn start_over() {
  close_step()
  @just_finished = none
  if not @is_solved { @history.record(@attempt) }
  @attempt = Attempt(@clues)
  end_move()
}

pub fn undo_step() {
  close_step()
  if @history.undo(edit @attempt) { end_move() }
}

pub fn redo_step() {
  close_step()
  if @history.redo(edit @attempt) { end_move() }
}

// Takes a step, and leaves it open unless the sheet is solved or has given way to another tab's.
pub fn begin_step(change: fn(edit Attempt)) {
  take_step(change)
  if @can_undo { @open_step = :recorded }
}

pub fn add_to_step(change: fn(edit Attempt)) {
  if not @can_add_to_step { return }
  change(edit @attempt)
  end_move()
}

pub fn begin_sketch() {
  close_step()
  if not @is_solved {
    @open_step = :sketched(Sketch { before: @attempt, work: @attempt })
  }
}

// A finished banner can't be taken back. So unless the sketch may finish one, work that would do so
// waits out of sight until the step is closed.
pub fn redraw_sketch(work: Attempt, may_finish: Bool) {
  before = @sketch?.before else return
  @open_step = :sketched(Sketch { before, work })
  @attempt = work
  if not @is_solved { return }
  if may_finish { close_step() } else { @attempt = before }
}

pub fn drop_sketch() {
  @attempt = @sketch?.before else return
  @open_step = none
}

// Ends the open step, and keeps what it has marked.
pub fn close_step() {
  some(:sketched(closed)) = @open_step.take() else return
  if closed.work == closed.before { return }
  @attempt = closed.work
  @history.record(closed.before)
  end_move()
}
