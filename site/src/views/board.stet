// The open sheet, with its counts on two sides and the handles for its creases on the others.
import ../game
import ../hints
import ../rules/fold { Crease }
import ../rules/grid { Axis, Line, Place }
import ../rules/tally { tally }
import ./paper { Paper }
import ./words

pub view Board() {
  <div class="board" style.--across={game.clues.width} style.--down={game.clues.height}>
    <Counts axis={:columns}/>
    <Counts axis={:rows}/>
    <Paper/>
    <Handles axis={:columns}/>
    <Handles axis={:rows}/>
  </div>
}

view Counts(axis: Axis) {
  <div class="counts of-{axis.name}">
    for line in game.sheet.creases.lines(axis) key line.place { <LineCount line={line}/> }
  </div>
}

view LineCount(line: Line) {
  live shown = tally(game.sheet, game.clues, line)

  <span
    class="count"
    class.hinted={hints.shown?.line() == line}
    role="img"
    aria-label={words.tally(line, @shown)}
  >
    match @shown {
      :hidden => <span class="unknown">"·"</span>
      :echo(holes) => <span class="echo">"{holes}"</span>
      :given(holes, standing) => <span class="given {standing.name}">"{holes}"</span>
    }
  </span>
}

view Handles(axis: Axis) {
  if game.clues.crease_count(axis) == 0 { return }
  <div class="handles of-{axis.name}">
    for after in 1..game.sheet.creases.of(axis).length {
      crease = Crease { axis, after: Place(after) }
      <button
        class="plain handle"
        class.hinted={hints.shown is some(:fold(hinted) | :smooth_out(hinted)) and hinted == crease}
        aria-label="Crease {words.crease(crease)}"
        aria-pressed={game.sheet.creases.list().has(crease)}
        on.click={game.toggle_crease(crease)}
      ></button>
    }
  </div>
}
