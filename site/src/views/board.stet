// The open sheet, with its counts on two sides and the handles for its creases on the others.
import ../game
import ../hints
import ../presses
import ../rules/faults { Fault }
import ../rules/fold { Crease }
import ../rules/grid { Axis, Line, Place }
import ../rules/sheet { Sheet }
import ../rules/solver { Deduction }
import ../rules/tally { tally }
import ./paper { Paper, SparePaper }
import ./words

pub view Board() {
  <div class="board" style.--across={game.clues.width} style.--down={game.clues.height}>
    <Counts sheet={game.sheet} lit={hints.lines}/>
    <Paper/>
    <Handles axis={:columns}/>
    <Handles axis={:rows}/>
  </div>
}

// A trial's sheet, which is only to look at. It rings a step's cells, or else shows a fault.
pub view SpareBoard(sheet: Sheet, deductions: [Deduction], fault: Fault?) {
  <div class="board spare" style.--across={game.clues.width} style.--down={game.clues.height}>
    <Counts sheet={sheet} lit={deductions.first()?.otherwise.lines() else []}/>
    <SparePaper sheet={sheet} ringed={deductions.map(each => each.cell)} fault={fault}/>
  </div>
}

view Counts(sheet: Sheet, lit: [Line]) {
  for axis in Axis.all {
    <div class="counts of-{axis.name}">
      for line in sheet.creases.lines(axis) key line.place {
        <LineCount sheet={sheet} line={line} is_lit={lit.has(line)}/>
      }
    </div>
  }
}

view LineCount(sheet: Sheet, line: Line, is_lit: Bool) {
  live shown = tally(sheet, game.clues, line)

  <span class="count" class.hinted={is_lit} role="img" aria-label={words.tally(line, @shown)}>
    match @shown {
      :hidden => <span class="unknown">"·"</span>
      :echo(holes) => <span class="echo">"{holes}"</span>
      :given(holes, standing) => <span class="given {standing.name}">"{holes}"</span>
    }
  </span>
}

view Handles(axis: Axis) {
  if game.clues.crease_count(axis) == 0 { return }
  <div class="handles of-{axis.name}">
    for after in 1..game.sheet.creases.of(axis).length {
      <Handle arrow={Crease { axis, after: Place(after) }}/>
    }
  </div>
}

view Handle(arrow: Crease) {
  live is_crossed = game.attempt.crosses.has(arrow) and not game.is_solved

  // The context menu isn't taken for a right-click, since a pinch or a drag can bring it on too.
  <button
    class="plain handle"
    class.crossed={@is_crossed}
    class.hinted={hints.arrow == arrow}
    class.partner={hints.partners.has(arrow)}
    aria-label="Crease {words.crease(arrow)}"
    aria-description={if @is_crossed { "crossed out" } else { none }}
    aria-pressed={game.sheet.creases.list().has(arrow)}
    on.pointerdown={presses.land_on_arrow(event, arrow)}
    on.click={presses.click_arrow(event, arrow)}
    on.contextmenu={event.prevent_default()}
  ></button>
}
