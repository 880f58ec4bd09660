// What a press on the paper or on an arrow means. The mouse's is kept here, and a finger's is
// handed on to fingers.stet. A pen counts as a mouse.
import ./fingers
import ./game
import ./rules/drag { Drag }
import ./rules/fold { Crease }
import ./rules/press { Point }

data Mouse { pointer: Int, drag: Drag }

// This is only followed while its step is open. After that, its cell may be another puzzle's.
var mouse: Mouse? = none

// A Mac's right-click may be a click with Ctrl.
fn is_right_click(event: PointerEvent) -> Bool {
  not event.touch and (event.button == 2 or (event.button == 0 and event.ctrl))
}

pub fn land_on_arrow(event: PointerEvent, arrow: Crease) {
  if event.touch { return fingers.land_on_arrow(event, arrow) }
  if is_right_click(event) { game.press_arrow(arrow, :pencil) }
}

// This is a key, a tap or the left button. A right-click has had its turn as it landed.
pub fn click_arrow(event: PointerEvent, arrow: Crease) {
  if event.click_count == 0 or not is_right_click(event) { game.press_arrow(arrow, game.tool) }
}

pub fn land_on_paper(event: PointerEvent, landing: Point) {
  // Here, unlike on an arrow, Shift gives the other tool too, and both keys work with a finger.
  is_other_tool = is_right_click(event) or event.shift or event.ctrl
  drag = Drag(landing, game.sheet, if is_other_tool { game.tool.other() } else { game.tool })
  if event.touch { return fingers.land_on_paper(event.id, drag) }
  if event.button is not 0 | 2 { return }
  @mouse = Mouse { pointer: event.id, drag }
  game.begin_step(it => drag.mark_first(edit it))
}

pub fn move_over_paper(event: PointerEvent, point: Point) {
  if event.touch { return fingers.move_over_paper(event.id, point) }
  var moved = @mouse else return
  if moved.pointer != event.id or not game.can_add_to_step { return }
  passed = moved.drag.press.move_to(point, game.sheet.creases)
  @mouse = moved
  clues = game.clues
  if not passed.is_empty() {
    game.add_to_step(it => moved.drag.mark_along(edit it, passed, clues))
  }
}

pub fn lift_from_paper(event: PointerEvent) {
  if event.touch { return fingers.keep_marks(event.id) }
  if @mouse?.pointer == event.id { @mouse = none }
}
