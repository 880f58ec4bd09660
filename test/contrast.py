#!/usr/bin/env -S python3 -B
"""With forced colors, the sheet shows all that it does in ordinary ones."""
import base64

from chromium import after_column, cell, open_tab

# The browser decodes its own picture, into red, green, blue and opacity.
DECODE = """(async png => {
  const image = await createImageBitmap(new Blob([Uint8Array.fromBase64(png)]))
  const pen = new OffscreenCanvas(image.width, image.height).getContext("2d")
  pen.drawImage(image, 0, 0)
  return new Uint8Array(pen.getImageData(0, 0, image.width, image.height).data).toBase64()
})"""


def set_theme(tab, theme):
    tab.send("Emulation.setEmulatedMedia", features=[
        {"name": "forced-colors", "value": "none" if theme == "ordinary" else "active"},
        {"name": "prefers-color-scheme", "value": "light" if theme == "light" else "dark"},
    ])


def look(tab, theme, selector):
    """The colors of the pixels of each match."""
    set_theme(tab, theme)
    tab.settle()
    png = tab.send("Page.captureScreenshot")["data"]
    pixels = memoryview(base64.b64decode(tab.run(f"{DECODE}('{png}')")))
    width = tab.run("innerWidth")
    return [
        b"".join(pixels[4 * (y * width + int(box.left)):][:4 * int(box.right - box.left)]
                 for y in range(int(box.top), int(box.top) + int(box.bottom - box.top)))
        for box in tab.boxes(selector)
    ]


def difference(one, other):
    """How many pixels are plainly different, which is by a third of the way in some color."""
    pairs = enumerate(zip(one, other, strict=True))
    return len({at // 4 for at, (a, b) in pairs if abs(a - b) > 85})


def count(column):
    return f".counts.of-columns > :nth-child({column})"


def test_patio(tab):
    holes = [cell(1, 2), cell(2, 1), cell(4, 5), cell(6, 5)]
    parts = ", ".join([*holes, cell(1, 1), after_column(3), count(2), count(5)])
    for theme in ["dark", "light"]:
        tab.open("patio-3")
        blank = look(tab, theme, parts)
        for target in ["[data-tip-keys=K]", after_column(3), "[data-tip-keys=C]", *holes]:
            tab.press(target)
        tab.press("h1")  # This takes the mouse and the focus off the sheet.
        assert tab.each(".met, .broken", "it.className") == ["given met", "given broken", "given met"]

        # Columns 2 and 5 both count 1, so only their standing tells them apart.
        marked = look(tab, theme, parts)
        found = [*map(difference, blank, marked), difference(marked[0], marked[1])]
        assert min(found) >= 60, (theme, found)


with open_tab() as tab:
    test_patio(tab)
