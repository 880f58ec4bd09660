// The paper itself, which is a grid of cells to cut.
import ../art/motif { Motif }
import ../game
import ../hints
import ../presses
import ../rules/faults { Fault }
import ../rules/fold { Creases }
import ../rules/grid { Cell, Place }
import ../rules/pieces { scraps }
import ../rules/press { Point, grain }
import ../rules/sheet { Mark, Sheet }
import ./words

// The cell under the mouse or the keyboard's focus, whose whole stack is lit.
var pointed: Cell? = none

// A mouse that rests never leaves the old sheet, but does enter a new one that appears under it.
task forget_pointed {
  restart on game.id

  @pointed = none
}

// The one cell that the Tab key stops at.
var cursor = Cell { column: 0, row: 0 }

fn nearest_cell(column: Int, row: Int) -> Cell {
  Cell {
    column: Place(column.clamp(0, game.clues.width - 1)),
    row: Place(row.clamp(0, game.clues.height - 1)),
  }
}

fn cell_id(cell: Cell) -> HtmlName { "cell-{cell.row}-{cell.column}" }

// A press and its moves are both measured here. By a line, the browser may name the other cell.
fn point_of(event: PointerEvent) -> Point? {
  Point {
    x: try (event.x / event.width * F64(game.clues.width * grain)).floor().to_int(),
    y: try (event.y / event.height * F64(game.clues.height * grain)).floor().to_int(),
  }
}

fn light(event: PointerEvent, point: Point) {
  if not event.touch { @pointed = point.square().cell_of(game.sheet.creases) }
}

fn drag_over(event: PointerEvent) {
  point = point_of(event) else return
  light(event, point)
  presses.move_over_paper(event, point)
}

fn move_focus(event: KeyEvent, from: Cell) {
  (right, down) = match event.key {
    "ArrowLeft" => (-1, 0)
    "ArrowRight" => (1, 0)
    "ArrowUp" => (0, -1)
    "ArrowDown" => (0, 1)
    else => return
  }

  event.prevent_default()
  to = nearest_cell(from.column + right, from.row + down)
  @pointed = to
  Window.focus(cell_id(to))
}

pub view Paper() {
  live loose = scraps(game.sheet)

  <div
    class="paper"
    role="group"
    aria-label="The open sheet"
    on.pointerdown={if point_of(event) is some(landing) { presses.land_on_paper(event, landing) }}
    on.pointermove={drag_over(event)}
    on.pointerup={presses.lift_from_paper(event)}
    on.pointercancel={presses.lift_from_paper(event)}
    on.pointerenter={if point_of(event) is some(point) { light(event, point) }}
    on.pointerleave={@pointed = none}
    on.contextmenu={event.prevent_default()}
  >
    for cell in game.sheet.creases.cells() key (cell.row, cell.column) {
      <PaperCell cell={cell} is_loose={@loose.has(cell)}/>
    }
    <CreaseLines creases={game.sheet.creases}/>
  </div>
}

pub view SparePaper(sheet: Sheet, ringed: [Cell], fault: Fault?) {
  live loose = if fault is some(:torn) { scraps(sheet) } else { List<Cell>() }

  <div
    class="paper spare"
    role="group"
    aria-label="The spare sheet"
    on.contextmenu={if event.touch { event.prevent_default() }}
  >
    for cell in sheet.creases.cells() key (cell.row, cell.column) {
      mark = sheet.at(cell)
      <div
        class="cell {mark.name} layers-{sheet.creases.layers(cell)}"
        class.loose={@loose.has(cell)}
        class.hinted={ringed.has(cell)}
        role="img"
        aria-label="{words.cell(cell)}: {words.mark(mark)}"
        aria-description={if @loose.has(cell) { "loose" } else { none }}
      >
        <Marking cell={cell} mark={mark} creases={sheet.creases}/>
      </div>
    }
    <CreaseLines creases={sheet.creases}/>
    for line in fault?.lines() else [] key (line.axis, line.place) {
      <div class="fault of-{line.axis.name}" style.--place={line.place}></div>
    }
  </div>
}

view CreaseLines(creases: Creases) {
  for crease in creases.list() key (crease.axis, crease.after) {
    <div class="crease of-{crease.axis.name}" style.--after={crease.after}></div>
  }
}

view PaperCell(cell: Cell, is_loose: Bool) {
  live mark = game.sheet.at(cell)
  live is_lit = @pointed is some(pointed) and game.sheet.creases.are_stacked(pointed, cell)

  // A pointer marks the cell as it goes down, so only a click that had none counts.
  <button
    id={cell_id(cell)}
    class="plain cell {@mark.name} layers-{game.sheet.creases.layers(cell)}"
    class.loose={is_loose}
    class.hinted={hints.cells.has(cell)}
    class.lit={@is_lit}
    tabindex={if cell == nearest_cell(@cursor.column, @cursor.row) { 0 } else { -1 }}
    aria-label={words.cell(cell)}
    aria-description={words.mark(@mark)}
    on.click={if event.click_count == 0 { game.use_tool(cell, game.tool) }}
    on.keydown={move_focus(event, cell)}
    on.focus={@cursor = cell}
    on.blur={if @pointed == cell { @pointed = none }}
  >
    <Marking cell={cell} mark={@mark} creases={game.sheet.creases}/>
  </button>
}

view Marking(cell: Cell, mark: Mark, creases: Creases) {
  if mark is :blank { return }
  <svg viewBox="-10 -10 20 20" aria-hidden="true" key={mark}>
    if mark is :cut {
      <path d={Motif.at(creases, cell).outline}/>
    } else {
      <circle class="dot" r="2.3"/>
    }
  </svg>
}
