// Telling a finger that marks the sheet from several that zoom the page.
import browser
import ./game

// Whether the latest finger to land joined others, on the sheet or off it.
pub var are_several = false

// This captures each press, so it has heard of a finger before the cell under it does. The browser
// calls a finger primary only if no other was down, so there's no count here to go wrong.
task watch {
  window.on_pointerdown(event => {
    if event.pointer_type != "touch" { return }
    @are_several = not event.is_primary
    if @are_several { game.take_back_touch() }
  }, capture: true)

  // A finger that's down as the page goes away is never heard to lift.
  loop {
    await Window.wait_for(["visibilitychange", "pagehide"])
    game.settle_stroke()
  }
}
