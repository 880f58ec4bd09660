#!/usr/bin/env -S python3 -B
"""Every count stands by the row or the column that it counts."""
from chromium import after_column, open_tab


def counts_by_line(tab, board):
    """The given counts of the columns and of the rows, by the line that each is centered on."""
    cells = tab.boxes(f"{board} .cell")
    found = []
    for axis, counts in enumerate([f"{board} .of-columns .given", f"{board} .of-rows .given"]):
        middles = sorted({round(box.middle[axis], 1) for box in cells})
        found.append({
            line: int(text)
            for text, box in zip(tab.each(counts, "it.textContent"), tab.boxes(counts))
            for line, middle in enumerate(middles, 1)
            if abs(box.middle[axis] - middle) <= 0.5
        })
    return found


def show_trial(tab):
    """On Plaza No. 1, only a trial shows that the crease after column 1 is wrong."""
    tab.press(after_column(1))
    assert tab.each(after_column(1), "it.ariaPressed") == ["true"]
    tab.press(".hint")
    tab.press(".saying button")


def test_plaza_on_small_phones(tab):
    right = [{2: 1, 3: 1, 5: 6, 6: 2, 7: 4, 11: 6, 12: 5}, {1: 1, 2: 10, 8: 9, 9: 2}]
    for screen in [(360, 740, 20), (288, 592, 16), (260, 540, 16), (390, 844, 24)]:
        tab.set_screen(*screen, is_touch=True)
        tab.open("plaza-1")
        assert (found := counts_by_line(tab, "main")) == right, (screen, found)
        show_trial(tab)
        assert (found := counts_by_line(tab, "dialog")) == right, (screen, found)


with open_tab() as tab:
    test_plaza_on_small_phones(tab)
