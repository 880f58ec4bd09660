#!/usr/bin/env -S python3 -B
"""What the mouse's buttons do. test_tabs has no middle button, and can't drag with the right."""
from chromium import after_row, cell, open_tab

CTRL, SHIFT = 2, 8
SYMBOLS = {"cut": "O", "kept whole": "#", "whole": "."}


def row(tab, number):
    marks = tab.each(f".cell[aria-label^='Row {number},']", "it.ariaDescription")
    return "".join(SYMBOLS[mark] for mark in marks)


def test_shift_ctrl_and_the_middle_button(tab):
    tab.open("patio-3")
    tab.use_mouse([cell(1, 1)], modifiers=SHIFT)
    tab.use_mouse([cell(1, 2)], modifiers=CTRL)
    tab.use_mouse([cell(1, 3)], button="middle")
    assert (found := row(tab, 1)) == "##.......", found
    tab.use_mouse([after_row(2)], modifiers=SHIFT)
    assert tab.each(after_row(2), "it.ariaPressed") == ["true"] and not tab.boxes(".crossed")
    tab.press("[data-tip-keys=K]")
    tab.use_mouse([cell(7, 9)], modifiers=SHIFT)
    assert (found := row(tab, 7)) == "........O", found


def test_a_drag_changes_only_cells_that_are_like_its_first(tab):
    tab.open("patio-3")
    for column in [2, 4]:
        tab.press(cell(3, column))
    tab.use_mouse([cell(3, 1), cell(3, 5)], button="right")
    assert (found := row(tab, 3)) == "#O#O#....", found
    tab.use_mouse([cell(3, 2), cell(3, 7)])
    assert (found := row(tab, 3)) == "#.#.#....", found
    tab.press("[aria-label=Undo]")
    assert (found := row(tab, 3)) == "#O#O#....", found


with open_tab() as tab:
    test_shift_ctrl_and_the_middle_button(tab)
    test_a_drag_changes_only_cells_that_are_like_its_first(tab)
