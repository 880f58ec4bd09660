// The tools under the board.
import icons { Icon }
import ../game
import ../hints
import ../rules/tool { Tool }

pub view Toolbar() {
  <div class="toolbar">
    if game.is_solved {
      <button on.click={game.start_over()}>"Cut it again"</button>
      <button class="primary" on.click={game.open_next()}>"Next banner"</button>
    } else {
      <Tools/>
    }
  </div>
}

view Tools() {
  <div class="segmented" role="group" aria-label="Tool">
    <ToolButton tool={:scissors} tip="Cut a hole" keys="C">
      <Icon name={icons.scissors}/>"Cut"
    </ToolButton>
    <ToolButton
      tool={:pencil}
      tip="Dot a cell that must stay whole, or cross out an arrow"
      keys="K"
    >
      <Icon name={icons.circle_dot}/>"Keep"
    </ToolButton>
  </div>
  <IconButton label="Undo" disabled={not game.can_undo} on.click={game.undo_step()}>
    <Icon name={icons.undo_2}/>
  </IconButton>
  <IconButton label="Redo" disabled={not game.can_redo} on.click={game.redo_step()}>
    <Icon name={icons.redo_2}/>
  </IconButton>
  <IconButton
    label="Start over"
    disabled={game.attempt.is_untouched()}
    on.click={game.start_over()}
  >
    <Icon name={icons.rotate_ccw}/>
  </IconButton>
  <button class="hint" class.primary={hints.shown is not none} on.click={hints.press()}>
    <Icon name={icons.lightbulb}/>
    if hints.shown is none { "Hint" } else { "Do it" }
  </button>
}

view IconButton(label: Str, children: view(), ...button) {
  <button class="ghost icon" aria-label={label} data-tip={label} ...>children()</button>
}

view ToolButton(tool: Tool, tip: Str, keys: Str, children: view()) {
  <button
    aria-pressed={game.tool == tool}
    data-tip={tip}
    data-tip-keys={keys}
    on.click={game.pick_up(tool)}
  >
    children()
  </button>
}
