// Telling a finger that marks the sheet from several that zoom the page, and a hold from a tap.
import browser
import ./game

const hold_time = 500ms

// Whether the latest finger to land joined others, on the sheet or off it.
pub var are_several = false

// A finger on a cell or an arrow, and where that was on the screen as the finger landed.
data Rest { pointer: Int, left: F64, top: F64, width: F64, height: F64, has_held: Bool = false }

var resting: Rest? = none

live has_held = @resting?.has_held == true

// A page that scrolls follows the finger, so only its place on the screen shows that it has moved.
fn on_screen(page_x: F64, page_y: F64) -> (F64, F64) {
  shown = window.visual_viewport else return (page_x, page_y)
  (page_x - shown.page_left, page_y - shown.page_top)
}

// The browser gives a near miss to the nearest button. That finger gets room to wobble too.
fn inside(offset: F64, length: F64) -> F64 {
  if 0.0 <= offset <= length { offset } else { length / 2.0 }
}

// `event` is the finger's landing, as the cell or the arrow heard it.
pub fn rest(event: PointerEvent) {
  landing = browser.event_of(event.handle)?.as<browser.PointerEvent>() else return
  (x, y) = on_screen(landing.page_x, landing.page_y)
  (left, top) = (x - inside(event.x, event.width), y - inside(event.y, event.height))
  @resting = Rest { pointer: event.id, left, top, width: event.width, height: event.height }
  wait_for_hold()
}

action wait_for_hold() {
  restart if running

  await sleep(hold_time)
  if edit @resting is some(finger) { finger.has_held = true }
  game.hold()
}

fn move_to(page_x: F64, page_y: F64) {
  finger = @resting else return
  (x, y) = on_screen(page_x, page_y)
  is_within = 0.0 <= x - finger.left <= finger.width and 0.0 <= y - finger.top <= finger.height
  if not is_within { wait_for_hold.stop() }
}

fn lift() {
  wait_for_hold.stop()
  game.end_stroke(@resting.take()?.pointer else return)
}

fn add_finger() {
  wait_for_hold.stop()
  game.take_back_touch()
}

fn swallow(event: browser.PointerEvent) {
  if not @has_held or event.pointer_type != "touch" { return }
  event.prevent_default()
  event.stop_propagation()
}

// This captures each press, so it has heard of a finger before the cell under it does. The browser
// calls a finger primary only if no other was down, so there's no count here to go wrong.
task watch {
  window.on_pointerdown(event => {
    if event.pointer_type != "touch" { return }
    @are_several = not event.is_primary
    if @are_several { add_finger() } else { lift() }
  }, capture: true)

  window.on_pointermove(event => {
    if event.pointer_id == @resting?.pointer { move_to(event.page_x, event.page_y) }
  })

  // A wobble on an arrow can make the browser get ready to scroll, and then it only sends these.
  window.on_touchstart(event => if event.touches.size > 1 { add_finger() })
  window.on_touchmove(event => for touch in event.touches { move_to(touch.page_x, touch.page_y) })
  window.on_touchcancel(_ => lift())

  // A hold ends in no click and no menu, whatever has come under the finger since it landed.
  // The lift itself goes unheard if the board that it landed on is gone.
  window.on_contextmenu(event => swallow(event), capture: true)
  window.on_click(event => swallow(event), capture: true)
  window.on_touchend(event => {
    if @has_held and event.cancelable { event.prevent_default() }
    lift()
  })

  // A finger that's down as the page goes away is never heard to lift.
  loop {
    await Window.wait_for(["visibilitychange", "pagehide"])
    game.settle_stroke()
  }
}
