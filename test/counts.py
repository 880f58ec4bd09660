#!/usr/bin/env -S python3 -B
"""Every count stands by the row or the column that it counts."""
import itertools
import random
import time

from chromium import Box, after_column, open_tab


def counts_by_line(tab, board):
    """The given counts of the columns and of the rows, by the line that each is centered on."""
    cells = tab.boxes(f"{board} .cell")
    found = []
    for axis, counts in enumerate([f"{board} .of-columns .given", f"{board} .of-rows .given"]):
        middles = sorted({round(box.middle[axis], 1) for box in cells})
        found.append({
            line: int(text)
            for text, box in zip(tab.each(counts, "it.textContent"), tab.boxes(counts))
            for line, middle in enumerate(middles, 1)
            if abs(box.middle[axis] - middle) <= 0.5
        })
    return found


def show_trial(tab):
    """On Plaza No. 1, only a trial shows that the crease after column 1 is wrong."""
    tab.press(after_column(1))
    assert tab.each(after_column(1), "it.ariaPressed") == ["true"]
    tab.press(".hint")
    time.sleep(0.6)  # A quicker tap in the same place would be half of a double tap, and ignored.
    tab.press(".saying button")


def test_plaza_on_small_phones(tab):
    right = [{2: 1, 3: 1, 5: 6, 6: 2, 7: 4, 11: 6, 12: 5}, {1: 1, 2: 10, 8: 9, 9: 2}]
    for screen in [(360, 740, 20), (288, 592, 16), (260, 540, 16), (390, 844, 24)]:
        tab.open("plaza-1", *screen, is_touch=True)
        assert (found := counts_by_line(tab, "main")) == right, (screen, found)
        show_trial(tab)
        assert (found := counts_by_line(tab, "dialog")) == right, (screen, found)


# The digits themselves, which may be wider than the badge that they're in.
DIGITS = """{
  const range = new Range(); range.selectNodeContents(it)
  const {left, right, top, bottom} = range.getBoundingClientRect()
  const size = parseFloat(getComputedStyle(it).fontSize)
  return [size, left, (top + bottom - size) / 2, right, (top + bottom + size) / 2]
}"""


def faults(tab, board, width, font):
    """All that's wrong with where a board's counts and arrows are, and with their size."""
    cells = tab.boxes(f"{board} .cell")
    side = cells[0].right - cells[0].left
    drawn = []
    for axis, lines in enumerate(["columns", "rows"]):
        middles = sorted({round(box.middle[axis], 1) for box in cells})
        counts = f"{board} .of-{lines} .count span"
        for line, (middle, badge, (size, *digits), kind) in enumerate(zip(
            middles, tab.boxes(counts), tab.each(counts, DIGITS), tab.each(counts, "it.className"),
            strict=True,
        ), 1):
            name, digits = f"count {line} of the {lines}", Box(*digits)
            drawn += [(name, badge), (name, digits)]
            if abs(badge.middle[axis] - middle) > 0.5 or abs(digits.middle[axis] - middle) > 1.5:
                yield f"{name} is out of line"
            if digits.left < 0 or digits.right > width:
                yield f"{name} is off the screen"

            # It's as large as small print, unless it's already as large as its cell has room for.
            if size < 10 or ("given" in kind and size < min(0.875 * font, 0.75 * side)):
                yield f"{name} is only {size} px"

        arrows = f"{board} .of-{lines} .handle"
        heads = tab.each(arrows, "parseFloat(getComputedStyle(it, '::before').width)")
        for after, (middle, arrow, head) in enumerate(zip(middles, tab.boxes(arrows), heads), 1):
            drawn.append((f"arrow {after} of the {lines}", arrow))
            if abs(arrow.middle[axis] - middle - side / 2) > 0.5 or head > side:
                yield f"arrow {after} of the {lines} is out of line"

    for (name, box), (other, its_box) in itertools.combinations(drawn, 2):
        if name != other and box.overlaps(its_box):
            yield f"{name} covers {other}"


def test_any_screen(tab):
    draw = random.Random(1)
    screens = list(itertools.product([260, 1920], [320, 1080], [16, 32])) + [
        (draw.randint(260, draw.choice([430, 1400])), draw.randint(320, 900), draw.randint(14, 32))
        for _ in range(24)
    ]
    wrong = []
    for slug, board in [("doorway-1", "main"), ("patio-3", "main"), ("street-1", "main"),
                        ("plaza-1", "main"), ("plaza-1", "dialog")]:
        tab.open(slug)
        if board == "dialog":
            show_trial(tab)
        else:
            tab.press(after_column(1))  # A crease may copy a count.
        for width, height, font in screens:
            tab.set_screen(width, height, font, is_touch=width < 900)
            tab.settle()
            if fault := next(faults(tab, board, width, font), None):
                wrong.append(f"{slug} in {board}, {width} x {height}, font {font}: {fault}")
    assert not wrong, "\n".join([f"{len(wrong)} of {5 * len(screens)} boards are wrong", *wrong])


with open_tab() as tab:
    test_any_screen(tab)
    test_plaza_on_small_phones(tab)
