// Telling a finger that marks the sheet from several that zoom the page, and a hold from a tap.
import browser
import ./game

const hold_time = 500ms

// Whether the latest finger to land joined others, on the sheet or off it.
pub var are_several = false

// Whether the finger that's down has rested for long enough, so that it's no tap.
var has_held = false

pub action wait_for_hold() {
  restart if running

  await sleep(hold_time)
  @has_held = true
  game.hold()
}

fn end_hold() {
  wait_for_hold.stop()
  @has_held = false
}

// This captures each press, so it has heard of a finger before the cell under it does. The browser
// calls a finger primary only if no other was down, so there's no count here to go wrong.
task watch {
  window.on_pointerdown(event => {
    if event.pointer_type != "touch" { return }
    end_hold()
    @are_several = not event.is_primary
    if @are_several { game.take_back_touch() }
  }, capture: true)

  // A hold ends in no click and no menu, whatever has come under the finger since it landed.
  window.on_contextmenu(event => if @has_held { event.prevent_default() })
  window.on_touchcancel(_ => end_hold())
  window.on_touchend(event => {
    if @has_held and event.cancelable { event.prevent_default() }
    end_hold()
  })

  // A finger that's down as the page goes away is never heard to lift.
  loop {
    await Window.wait_for(["visibilitychange", "pagehide"])
    game.settle_stroke()
  }
}
