// The paper itself, which is a grid of cells to cut.
import ../art/motif { Motif }
import ../game
import ../rules/grid { Cell }
import ../rules/pieces { scraps }
import ./words

pub view Paper() {
  live loose = scraps(game.sheet)

  <div class="paper" role="group" aria-label="The open sheet">
    for cell in game.sheet.creases.cells() key (cell.row, cell.column) {
      <PaperCell cell={cell} is_loose={@loose.has(cell)}/>
    }
    for crease in game.sheet.creases.list() key (crease.axis, crease.after) {
      <div class="crease of-{crease.axis.name}" style.--after={crease.after}></div>
    }
  </div>
}

view PaperCell(cell: Cell, is_loose: Bool) {
  live mark = game.sheet.at(cell)

  <button
    class="plain cell {@mark.name} layers-{game.sheet.creases.layers(cell)}"
    class.loose={is_loose}
    aria-label={words.cell(cell)}
    aria-description={words.mark(@mark)}
    on.click={game.toggle_mark(cell, :cut)}
  >
    if @mark is :cut {
      <svg viewBox="-10 -10 20 20" aria-hidden="true">
        <path d={Motif.at(game.sheet.creases, cell).outline}/>
      </svg>
    }
  </button>
}
