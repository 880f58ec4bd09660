// The ways to press a place on the page, for the tests that try each of them.
import test_tabs { BrowserTab, wait }

pub type Way = click | right_click | mouse_drag | tap | hold | finger_drag

pub fn Way.is_finger(self) -> Bool { self is :tap | :hold | :finger_drag }

// Lands on the first of some points of `target`, and goes through the others. A hold or a drag then
// rests for over half a second, and a drag goes on for 100 pixels to the left.
pub fn press_through(tab: BrowserTab, way: Way, target: Str, points: [(F64, F64)]) {
  (x, y) = points[0]
  if way.is_finger() {
    tab.finger_down(target, x, y)
  } else {
    tab.point_at(target, x, y)
    if way is :right_click { return tab.right_click(target) }
    tab.pointer_down()
  }

  for point in points[1..] { move_to(tab, way, target, point) }
  if way is :hold | :mouse_drag | :finger_drag { wait(600ms) }
  end = points[points.size - 1]
  if way is :mouse_drag | :finger_drag { move_to(tab, way, target, (end.0 - 100.0, end.1)) }
  if way.is_finger() { tab.finger_up() } else { tab.pointer_up() }
}

fn move_to(tab: BrowserTab, way: Way, target: Str, point: (F64, F64)) {
  (x, y) = point
  if way.is_finger() { tab.finger_move(target, x, y) } else { tab.point_at(target, x, y) }
}
