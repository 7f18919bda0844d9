#!/usr/bin/env -S python3 -B
"""Reads the page's pixels under forced colours, as Windows' contrast themes set them."""
import collections
import itertools
import sys

from support.chromium import SCALE, open_tab

# The least contrast that WCAG allows for text, and for a mark.
READABLE, VISIBLE = 4.5, 3.0


def brightness(colour):
    parts = [part / 255 for part in colour]
    red, green, blue = [p / 12.92 if p <= 0.04045 else ((p + 0.055) / 1.055) ** 2.4 for p in parts]
    return 0.2126 * red + 0.7152 * green + 0.0722 * blue + 0.05


def contrast(one, other):
    low, high = sorted([brightness(one), brightness(other)])
    return high / low


def stands_out(tab, colours):
    paper = tab.pixels(0, 0, 1, 1)[0][0]
    return [contrast(colour, paper) >= VISIBLE for colour in colours]


def is_readable(tab, box):
    """The commonest colour is the background. The margin leaves out any border."""
    rows = tab.pixels(box["x"] + 1, box["y"] + 3, box["width"] - 2, box["height"] - 6)
    counts = collections.Counter(colour for row in rows for colour in row)
    background = counts.most_common(1)[0][0]
    return max(contrast(colour, background) for colour in counts) >= READABLE


def top_of(tab, track):
    """The share of its track that a bar is seen to reach. The budget's line has gaps, and a bar's
    top has none."""
    rows = tab.pixels(track["x"] + track["width"] / 2 - 6, track["y"], 12, track["height"])
    top = next((at for at, row in enumerate(rows) if all(stands_out(tab, row))), len(rows))
    return 1 - top / SCALE / track["height"]


def has_dashed_side(tab, box):
    side = [row[1] for row in tab.pixels(box["x"], box["y"] + 2, 1, box["height"] - 4)]
    return 0.2 < sum(stands_out(tab, side)) / len(side) < 0.9


def check_budget(tab):
    prices = [2.39, 2.58, 2.77, 3.15, 3.34, 3.53, 3.99, 4.37]
    tracks = tab.boxes(".track")
    for price, track in zip(prices, tracks, strict=True):
        if abs(top_of(tab, track) - price / 4.37) > 0.015:
            yield f"the bar for {price}M doesn't show its height"

    line = tracks[0]["y"] + tracks[0]["height"] * (1 - 3.5 / 4.37)
    for hours, track in enumerate(tracks, 1):
        if (track["bottom"] - top_of(tab, track) * track["height"] < line) != (hours > 5):
            yield f"the bar for {hours} h is on the wrong side of the budget"

    if not any(stands_out(tab, tab.pixels(tracks[0]["x"] + 5, line + 0.5, 12, 1)[0])):
        yield "the budget has no line"

    for label in [".bar[aria-pressed=true] b", ".quotes [aria-current=true]"]:
        if not is_readable(tab, *tab.boxes(label)):
            yield f"{label} can't be read"

    for square, is_over in [(".marks .over-budget", True),
                            (".square:has([aria-label^='11 panels and 2 '])", True),
                            (".square:has([aria-label^='9 panels and 2 '])", False)]:
        if has_dashed_side(tab, *tab.boxes(square)) != is_over:
            yield f"{square} has the wrong mark for the budget"


# The first line of each text, unless it's hidden, scrolled away or in a disabled control.
TEXTS = """() => {
  const texts = [], walker = document.createTreeWalker(document.body, NodeFilter.SHOW_TEXT)
  while (walker.nextNode()) {
    const node = walker.currentNode, range = new Range()
    range.selectNode(node)
    const box = range.getClientRects()[0]
    if (!box || !/\\w/.test(node.data) || node.parentElement.closest(".sr-only, :disabled")) continue
    const frame = node.parentElement.closest(".panel, body").getBoundingClientRect()
    if (box.width > 3 && box.right < frame.right - 16) texts.push([node.data, box.toJSON()])
  }
  return texts
}"""


def check_labels(tab):
    texts = tab.run(TEXTS)
    assert len(texts) > 150, "too little of the page was found"
    yield from (f"“{text}” can't be read" for text, box in texts if not is_readable(tab, box))


def check_key(tab, entries, count, mark_width):
    """Each entry begins with a mark, which has to differ from the others by more than its hue."""
    names = tab.run("it => [...document.querySelectorAll(it)].map(li => li.textContent)", entries)
    assert len(names) == count, names
    shapes = {}
    for name, box in zip(names, tab.boxes(entries)):
        rows = tab.pixels(box["x"], box["y"] + box["height"] / 2 - 11, mark_width, 22)
        shapes[name] = stands_out(tab, [colour for row in rows for colour in row])
        if sum(shapes[name]) < 10 * SCALE ** 2:
            yield f"“{name}” has no mark"

    for one, other in itertools.combinations(names, 2):
        if sum(a != b for a, b in zip(shapes[one], shapes[other])) < 10 * SCALE ** 2:
            yield f"“{one}” and “{other}” have marks that look alike"


def check_drawings(tab):
    """What the key names has to be seen on the chart too, and so do the other filled shapes."""
    def shown(box):
        rows = tab.pixels(box["x"], box["y"], box["width"], box["height"])
        return stands_out(tab, [colour for row in rows for colour in row])

    for shape in [".made", ".used", ".study", ".line", ".reserve", ".lowest", ".strip .on"]:
        box = tab.boxes(shape)[0]
        box = {**box, "y": box["y"] - 1, "height": box["height"] + 2}
        tab.photograph()
        before = shown(box)
        hide = "(it, how) => document.querySelector(it).style.visibility = how"
        tab.run(hide, shape, "hidden")
        tab.photograph()
        tab.run(hide, shape, "")
        if sum(was and not still for was, still in zip(before, shown(box))) < 10 * SCALE ** 2:
            yield f"{shape} can't be seen"


def faults(tab, theme):
    media = {"forced-colors": "active", "prefers-color-scheme": theme}
    tab.open(1200, 2800, media)
    tab.click("I have a budget", "Equipment", "Add a quote")
    tab.photograph()
    yield from check_budget(tab)

    tab.run("""() => {
      const field = document.querySelector("[aria-label='Batteries in stock']")
      field.value = "2"
      for (const name of ["input", "change"]) field.dispatchEvent(new Event(name, { bubbles: true }))
    }""")
    for part in ["Equipment", "Weather", "Loads"]:
        tab.click(part)
        tab.photograph()
        yield from check_labels(tab)

    yield from check_key(tab, ".marks li", count=6, mark_width=18)
    yield from check_key(tab, ".readout li:not(.when)", count=4, mark_width=14)
    yield from check_drawings(tab)

    # On a phone, with a bar chosen that's over the budget, and the table of days.
    tab.open(360, 7000, media)
    tab.click("I have a budget", "Equipment", "Add a quote", "Loads", "Edit Laptops")
    tab.click("8 hours: MWK 4,370,000, over budget", "Show each day")
    tab.photograph()
    yield from check_labels(tab)


with open_tab() as tab:
    found = [f"{theme}: {fault}" for theme in ["light", "dark"] for fault in faults(tab, theme)]

sys.exit("\n".join(dict.fromkeys(found)) or 0)
