// Keeps the rest of a double press, which has closed a dialog, from what lay beneath it.
import browser

const repeat_time = 500ms
const repeat_pixels = 30.0

// This says where a press was, since a finger's click may be moved to suit its button.
var last_lift: browser.PointerEvent? = none

// A dialog that was just pressed, and the lift of that press.
var pressed: (Element, browser.PointerEvent)? = none

// Whether the latest press repeats one that closed a dialog, so that nothing is to hear it.
var is_stray = false

// The time starts once the dialog has heard its click, which can keep the page busy for a while.
action remember(dialog: Element) {
  restart if running

  @pressed = (dialog, @last_lift else return)
  await sleep(0ms)
  if not dialog.is_connected { await sleep(repeat_time) }
  @pressed = none
}

fn land(event: browser.PointerEvent) {
  @is_stray = @pressed is some((dialog, lift))
    and not dialog.is_connected
    and (event.client_x - lift.client_x).hypot(event.client_y - lift.client_y) <= repeat_pixels
  if @is_stray { event.stop_propagation() }
}

fn click(event: browser.PointerEvent) {
  if event.detail == 0 { return }  // It was a key.
  if @is_stray {
    @is_stray = false
    event.stop_propagation()
  } else if event.target_element?.closest("dialog") is some(dialog) {
    remember(dialog)
  }
}

// A hold or a drag only goes on from a landing that was heard, so it needs no stopping of its own.
task watch {
  window.on_pointerdown(event => land(event), capture: true)
  window.on_pointerup(event => @last_lift = event, capture: true)
  window.on_click(event => click(event), capture: true)
  await until false  // The listeners last only as long as this task.
}
