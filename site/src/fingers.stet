// Telling a finger that marks the sheet from several that zoom the page, and a hold from a tap.
import browser
import ./game

const hold_time = 500ms

// Whether the latest finger to land joined others, on the sheet or off it.
pub var are_several = false

// The part of the screen that a finger may wobble in, across it or down it.
data Room { low: F64, high: F64 }

// A finger on an arrow has its room here. On the paper, the game's Press says when it has left.
data Rest { pointer: Int, room: (Room, Room)? = none, has_held: Bool = false }

var resting: Rest? = none

live has_held = @resting?.has_held == true

// A page that scrolls follows the finger, so only its place on the screen shows that it has moved.
fn on_screen(page_x: F64, page_y: F64) -> (F64, F64) {
  shown = window.visual_viewport else return (page_x, page_y)
  (page_x - shown.page_left, page_y - shown.page_top)
}

// The room of a finger that landed `offset` into an arrow. The browser gives a near miss to the
// nearest button, and that finger also gets half an arrow from where it landed.
fn room(landed: F64, offset: F64, length: F64) -> Room {
  slack = if 0.0 <= offset <= length { 0.0 } else { length / 2.0 }
  Room { low: landed - max(offset, slack), high: landed + max(length - offset, slack) }
}

pub fn rest_on_paper(event: PointerEvent) {
  @resting = Rest { pointer: event.id }
  wait_for_hold()
}

// `event` is the finger's landing, as the arrow heard it.
pub fn rest_on_arrow(event: PointerEvent) {
  landing = browser.event_of(event.handle)?.as<browser.PointerEvent>() else return
  (x, y) = on_screen(landing.page_x, landing.page_y)
  (across, down) = (room(x, event.x, event.width), room(y, event.y, event.height))
  @resting = Rest { pointer: event.id, room: (across, down) }
  wait_for_hold()
}

action wait_for_hold() {
  restart if running

  await sleep(hold_time)
  if edit @resting is some(finger) { finger.has_held = true }
  game.hold()
}

fn move_to(page_x: F64, page_y: F64) {
  (across, down) = @resting?.room else return
  (x, y) = on_screen(page_x, page_y)
  is_within = across.low <= x <= across.high and down.low <= y <= down.high
  if not is_within { wait_for_hold.stop() }
}

fn lift() {
  wait_for_hold.stop()
  game.end_stroke(@resting.take()?.pointer else return)
}

fn add_finger() {
  wait_for_hold.stop()
  game.take_back_touch()
}

fn swallow(event: browser.PointerEvent) {
  if not @has_held or event.pointer_type != "touch" { return }
  event.prevent_default()
  event.stop_propagation()
}

// This captures each press, so it has heard of a finger before the cell under it does. The browser
// calls a finger primary only if no other was down, so there's no count here to go wrong.
task watch {
  window.on_pointerdown(event => {
    if event.pointer_type != "touch" { return }
    @are_several = not event.is_primary
    if @are_several { add_finger() } else { lift() }
  }, capture: true)

  window.on_pointermove(event => {
    if event.pointer_id == @resting?.pointer { move_to(event.page_x, event.page_y) }
  })

  // A wobble on an arrow can make the browser get ready to scroll, and then it only sends these.
  window.on_touchstart(event => if event.touches.size > 1 { add_finger() })
  window.on_touchmove(event => for touch in event.touches { move_to(touch.page_x, touch.page_y) })
  window.on_touchcancel(_ => lift())

  // A hold ends in no click and no menu, whatever has come under the finger since it landed.
  // The lift itself goes unheard if the board that it landed on is gone.
  window.on_contextmenu(event => swallow(event), capture: true)
  window.on_click(event => swallow(event), capture: true)
  window.on_touchend(event => {
    if @has_held and event.cancelable { event.prevent_default() }
    lift()
  })

  // A finger that's down as the page goes away is never heard to lift.
  loop {
    await Window.wait_for(["visibilitychange", "pagehide"])
    game.settle_stroke()
  }
}
