// Telling a finger that marks the sheet from several that zoom the page, and a hold from a tap.
import browser
import ./game
import ./rules/drag { Drag }
import ./rules/fold { Crease }
import ./rules/press { ArrowPress, Point, Room }
import ./rules/tool { Target, after_hold }

const hold_time = 500ms

type Place = paper(Drag) | arrow(ArrowPress)

// A finger that's alone on the board. Its marks are the game's sketch, unless a key, another tab or
// a change of puzzle has since ended that. Then it's no longer followed over the paper.
data Finger { pointer: Int, place: Place }

// A finger can hold for as long as it hasn't left what it landed on.
fn Finger.resting_on(self) -> Target? {
  match @place {
    :paper(drag) if not drag.press.has_left => :cell(drag.press.cell)
    :arrow(press) if not press.has_left => :arrow(press.arrow)
    else => none
  }
}

var lone_finger: Finger? = none

// Whether the latest finger to land joined others, on the sheet or off it.
var are_several = false

// Whether the touch has lasted as long as a hold, and so is to end in no click and no menu.
var is_long = false

pub fn land_on_paper(pointer: Int, drag: Drag) { land(Finger { pointer, place: :paper(drag) }) }

// `event` is the finger's landing, as the arrow heard it.
pub fn land_on_arrow(event: PointerEvent, arrow: Crease) {
  landing = browser.event_of(event.handle)?.as<browser.PointerEvent>() else return
  (x, y) = on_screen(landing.page_x, landing.page_y)
  (across, down) = (Room(x, event.x, event.width), Room(y, event.y, event.height))
  land(Finger { pointer: event.id, place: :arrow(ArrowPress { arrow, across, down }) })
}

fn land(landed: Finger) {
  if @are_several { return }
  @lone_finger = landed
  wait_for_hold()
  game.begin_sketch()

  // A tap's mark shows at once on the paper. On an arrow, a tap is its click.
  :paper(drag) = landed.place else return
  var work = copy game.attempt
  drag.mark_first(edit work)
  game.redraw_sketch(work, may_finish: false)
}

action wait_for_hold() {
  restart if running

  await sleep(hold_time)
  waited = @lone_finger else return
  target = waited.resting_on()

  // A finger that has left its arrow is the browser's, to scroll or click with.
  @is_long = target is not none or waited.place is :paper(_)
  hold(target else return)
}

// A drag goes on from what this leaves, in the same step.
fn hold(target: Target) {
  work = after_hold(game.sketch?.before else return, target, game.tool)
  if edit @lone_finger is some(held) and edit held.place is :paper(drag) {
    drag.to = work.sheet().at(drag.press.cell)
  }

  game.redraw_sketch(work, may_finish: true)
}

pub fn move_over_paper(pointer: Int, point: Point) {
  if @lone_finger?.pointer != pointer { return }
  sketch = game.sketch else return
  some(:paper(before)) = @lone_finger?.place else return
  var drag = before
  passed = drag.press.move_to(point, game.sheet.creases)
  @lone_finger = Finger { pointer, place: :paper(drag) }

  // Just leaving its cell makes it no hold, so its first mark may now finish the banner.
  if passed.is_empty() and drag.press.has_left == before.press.has_left { return }
  var work = copy sketch.work
  drag.mark_along(edit work, passed, game.clues)
  game.redraw_sketch(work, may_finish: true)
}

fn move_over_screen(page_x: F64, page_y: F64) {
  if edit @lone_finger is some(moved) and edit moved.place is :arrow(press) {
    (x, y) = on_screen(page_x, page_y)
    press.move_to(x, y)
  }
}

// A page that scrolls follows the finger, so only its place on the screen shows that it has moved.
fn on_screen(page_x: F64, page_y: F64) -> (F64, F64) {
  shown = window.visual_viewport else return (page_x, page_y)
  (page_x - shown.page_left, page_y - shown.page_top)
}

pub fn keep_marks(pointer: Int) {
  if @lone_finger?.pointer == pointer and game.sketch is not none { game.close_step() }
}

fn lift() {
  if @lone_finger is some(lifted) { keep_marks(lifted.pointer) }
  @lone_finger = none
  @is_long = false
}

fn add_finger() {
  @lone_finger = none
  game.drop_sketch()
}

fn swallow(event: browser.PointerEvent) {
  if not @is_long or event.pointer_type != "touch" { return }
  event.prevent_default()
  event.stop_propagation()
}

// This captures each press, so it has heard of a finger before the cell under it does. The browser
// calls a finger primary only if no other was down, so there's no count here to go wrong.
task watch {
  window.on_pointerdown(event => {
    if event.pointer_type != "touch" { return }
    @are_several = not event.is_primary
    if @are_several { add_finger() } else { lift() }
  }, capture: true)

  window.on_pointermove(event => {
    if event.pointer_id == @lone_finger?.pointer { move_over_screen(event.page_x, event.page_y) }
  })

  // A wobble on an arrow can make the browser get ready to scroll, and then it only sends these.
  window.on_touchstart(event => if event.touches.size > 1 { add_finger() })
  window.on_touchmove(
    event => for touch in event.touches { move_over_screen(touch.page_x, touch.page_y) }
  )
  window.on_touchcancel(_ => lift())

  // A hold ends in no click and no menu, whatever has come under the finger since it landed.
  // The lift itself goes unheard if the board that it landed on is gone.
  window.on_contextmenu(event => swallow(event), capture: true)
  window.on_click(event => swallow(event), capture: true)
  window.on_touchend(event => {
    if @is_long and event.cancelable { event.prevent_default() }
    lift()
  })

  // A finger that's down as the page goes away is never heard to lift.
  loop {
    await Window.wait_for(["visibilitychange", "pagehide"])
    game.close_step()
  }
}
