#!/usr/bin/env -S python3 -B
"""With forced colors, the sheet shows all that it does in ordinary ones."""
import base64
import itertools
import time

from chromium import after_column, cell, labeled, open_tab

# The browser decodes its own picture, into red, green, blue and opacity.
DECODE = """(async png => {
  const image = await createImageBitmap(new Blob([Uint8Array.fromBase64(png)]))
  const pen = new OffscreenCanvas(image.width, image.height).getContext("2d")
  pen.drawImage(image, 0, 0)
  return new Uint8Array(pen.getImageData(0, 0, image.width, image.height).data).toBase64()
})"""


def set_theme(tab, theme):
    tab.send("Emulation.setEmulatedMedia", features=[
        {"name": "forced-colors", "value": "none" if theme == "ordinary" else "active"},
        {"name": "prefers-color-scheme", "value": "light" if theme == "light" else "dark"},
    ])


def look(tab, theme, selector):
    """The colors of the pixels of each match."""
    set_theme(tab, theme)
    tab.settle()
    png = tab.send("Page.captureScreenshot")["data"]
    pixels = memoryview(base64.b64decode(tab.run(f"{DECODE}('{png}')")))
    width = tab.run("innerWidth")
    return [
        b"".join(pixels[4 * (y * width + int(box.left)):][:4 * int(box.right - box.left)]
                 for y in range(int(box.top), int(box.top) + int(box.bottom - box.top)))
        for box in tab.boxes(selector)
    ]


def difference(one, other):
    """How many pixels are plainly different, which is by a third of the way in some color."""
    pairs = enumerate(zip(one, other, strict=True))
    return len({at // 4 for at, (a, b) in pairs if abs(a - b) > 85})


def count(column):
    return f".counts.of-columns > :nth-child({column})"


def test_patio(tab):
    holes = [cell(1, 2), cell(2, 1), cell(4, 5), cell(6, 5)]
    parts = ", ".join([*holes, cell(1, 1), after_column(3), count(2), count(5)])
    for theme in ["dark", "light"]:
        tab.open("patio-3")
        blank = look(tab, theme, parts)
        for target in ["[data-tip-keys=K]", after_column(3), "[data-tip-keys=C]", *holes]:
            tab.press(target)
        tab.press("h1")  # This takes the mouse and the focus off the sheet.
        assert tab.each(".met, .broken", "it.className") == ["given met", "given broken", "given met"]

        # Columns 2 and 5 both count 1, so only their standing tells them apart.
        marked = look(tab, theme, parts)
        found = [*map(difference, blank, marked), difference(marked[0], marked[1])]
        assert min(found) >= 60, (theme, found)


THEMES = ["ordinary", "dark", "light"]


def losses(tab, board, things, presses):
    """Plays until the board has shown each thing, and yields what forced colors make less plain."""
    parts = f"{board} :is(.cell, .count, .handle)"
    unseen, pictures = {".cell", *things}, []
    for target in presses:
        if new := {thing for thing in unseen if tab.boxes(f"{board} {thing}")}:
            unseen -= new
            pictures.append(zip(*(look(tab, theme, parts) for theme in THEMES)))
        if not unseen:
            break
        tab.press(target)
    assert not unseen, f"the {board} never showed {unseen}"

    # Any two looks of one part have to be about as far apart as they ordinarily are.
    for name, looks in zip(tab.each(parts, "it.ariaLabel"), zip(*pictures)):
        for one, other in itertools.combinations(set(looks), 2):
            ordinary, *forced = map(difference, one, other)
            if ordinary >= 20 and min(forced) < 0.75 * ordinary:
                yield f"{name}: two looks differ in {ordinary} pixels, but in {forced} when forced"


def test_all_that_a_sheet_shows(tab):
    tab.open("plaza-1")
    things = [".handle[aria-pressed=true]", ".crossed", ".handle.hinted", ".partner", ".cut", ".kept",
              ".cell.hinted", ".loose", ".met", ".broken", ".count.hinted"]
    moves = [cell(1, 2), cell(2, 1), cell(3, 2), cell(9, 1), after_column(1)]
    lost = list(losses(tab, "main", things, moves + [".hint"] * 200))

    # The first trial ends in loose paper, and the second in a count that's broken.
    for slug, arrow, things in [
        ("plaza-1", after_column(1), [".cut", ".kept", ".cell.hinted", ".met", ".count.hinted", ".loose"]),
        ("street-1", labeled("Crease between rows 1 and 2"), [".broken", ".fault"]),
    ]:
        tab.open(slug)
        for target in [arrow, ".hint", ".saying button"]:
            time.sleep(0.6)  # A quicker click in the same place would be half of a double click.
            tab.press(target)
        lost += losses(tab, "dialog", things, [".controls .primary"] * 50)
    assert not lost, "\n".join([f"{len(lost)} differences are lost", *lost])


with open_tab() as tab:
    test_all_that_a_sheet_shows(tab)
    test_patio(tab)
