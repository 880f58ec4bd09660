// Keeps a press from ending in a click if the puzzle has changed since it landed. A finger's click
// would go to whatever is under it by then, which may be one of the new sheet's arrows.
import browser
import ./game

// The mouse, a pen and a finger each have one press here, from its landing until its click. A later
// tap may land before an earlier one's click is heard, and then that click doesn't make it stale.
var is_stale = Map<Text, Bool>()

task make_stale {
  restart on game.id

  for pointer_type in @is_stale.keys() { @is_stale[pointer_type] = true }
}

fn click(event: browser.PointerEvent) {
  if @is_stale.swap_remove(event.pointer_type) == true { event.stop_propagation() }
}

task watch {
  window.on_pointerdown(event => @is_stale[event.pointer_type] = false, capture: true)
  window.on_click(event => click(event), capture: true)
  await until false  // The listeners last only as long as this task.
}
