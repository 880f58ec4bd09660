#!/usr/bin/env -S python3 -B
"""Changing the puzzle in the middle of a press. test_tabs has no pen, and no page that's busy."""
import time

from chromium import cell, labeled, open_tab

BESIDE_THE_SHEET = (20, 400)


def middle(tab, selector):
    [box] = tab.boxes(selector)
    return box.middle


def use_pen(tab, kind, point, is_down=True):
    x, y = point
    tab.send("Input.dispatchMouseEvent", type=kind, x=x, y=y, pointerType="pen",
             button="left" if is_down else "none", clickCount=1)
    tab.settle()


def labels(tab, selector):
    return tab.each(selector, "it.ariaLabel")


def test_a_pens_press_ends_when_a_finger_opens_a_smaller_sheet(tab):
    tab.open("plaza-1")
    tab.add_touch_screen()
    use_pen(tab, "mousePressed", middle(tab, cell(9, 13)))
    tab.press(labeled("Doorway, 7 by 5"))
    for kind in ["mouseMoved", "mouseReleased"]:
        use_pen(tab, kind, BESIDE_THE_SHEET)
    for column in range(1, 6):
        use_pen(tab, "mouseMoved", middle(tab, cell(2, column)), is_down=False)
    assert tab.each("h2", "it.textContent") == ["Doorway No. 1"]
    assert "Something went wrong" not in tab.run("document.body.innerText")
    assert not tab.boxes(".cell.cut, .cell.kept") and tab.each(labeled("Undo"), "it.disabled") == [True]
    assert (found := labels(tab, ".lit")) == ["Row 2, column 5"], found

    for kind, column in [("mousePressed", 1), ("mouseMoved", 2), ("mouseReleased", 2)]:
        use_pen(tab, kind, middle(tab, cell(2, column)))
    assert (found := labels(tab, ".cell.cut")) == ["Row 2, column 1", "Row 2, column 2"], found
    tab.press(labeled("Plaza, 13 by 9"))
    assert (found := labels(tab, ".cell.cut")) == ["Row 9, column 13"], found


def test_every_tap_on_next_counts_though_all_land_before_the_first_click(tab):
    tab.open("doorway-1")
    tab.add_touch_screen()
    x, y = middle(tab, labeled("Next puzzle"))
    tab.post("Runtime.evaluate", expression="for (const end = Date.now() + 1000; Date.now() < end;);")
    for kind, points in 3 * [("touchStart", [{"x": x, "y": y}]), ("touchEnd", [])]:
        time.sleep(0.05)
        tab.post("Input.dispatchTouchEvent", type=kind, touchPoints=points)
    deadline = time.monotonic() + 20
    while (found := tab.each("h2", "it.textContent")) != ["Doorway No. 4"]:
        assert time.monotonic() < deadline, found
        time.sleep(0.05)


with open_tab() as tab:
    test_a_pens_press_ends_when_a_finger_opens_a_smaller_sheet(tab)
    test_every_tap_on_next_counts_though_all_land_before_the_first_click(tab)
