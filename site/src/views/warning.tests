import test_tabs { css, open_tab, role, wait }
import ../playing { play, snip, warns }

with test_tabs

const words = "Your work isn't saved, and will be lost if you close this page."

test "one warning stays for as long as anything is unsaved, and can't be dismissed" {
  tab = open_tab("/")
  snip(tab, 1, 1)
  expect not warns(tab)
  buttons = tab.count(css("button"))
  tab.set_storage_full(true)
  snip(tab, 1, 2)
  expect tab.texts(role(:alert)) == [words] and tab.count(css("button")) == buttons
  tab.press("escape")
  wait(1m)

  // If it went and came back, a screen reader would say it again.
  always(
    () => warns(tab),
    () => {
      snip(tab, 1, 3)
      tab.press_in("Next puzzle", "space")
    },
  )

  expect tab.texts(role(:alert)) == [words]
  tab.set_storage_full(false)
  tab.press_in("Next puzzle", "space")
  expect not warns(tab)
}

test "there's no warning while a full browser has all the work that there is" {
  tab = open_tab("/")
  tab.set_storage_full(true)
  tab.press_in("Next puzzle", "space")
  expect not warns(tab)
  snip(tab, 1, 1)
  expect warns(tab)
  play(tab, :undo)
  expect not warns(tab)
}

test "the warning moves nothing, covers nothing, and is on the screen with the sheet" {
  set_time_limit(120s)
  tab = open_tab("/?banner=plaza-1")
  tab.set_storage_full(true)
  parts = css(".board, .message, h1, h2, main button:not(.cell, .handle)")
  for (width, height) in [(320, 640), (390, 844), (768, 1024), (1366, 700)] {
    tab.resize(width, height)
    snip(tab, 1, 1)
    warning = tab.bounding_box(role(:alert))
    boxes = tab.bounding_boxes(parts)
    expect not boxes.any(box => box.overlaps(warning))
    expect warning.y >= 0.0 and warning.y + warning.height <= F64(height)
    expect not tab.overflows_horizontally(css("html"))
    play(tab, :undo)
    expect not warns(tab) and tab.bounding_boxes(parts) == boxes
  }
}
