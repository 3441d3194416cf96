#!/usr/bin/env python3
"""Checks, by its pixels, what the page shows in high contrast and on paper."""
import functools
import sys

sys.dont_write_bytecode = True
from chromium import open_tab

# Each display has a kind of media, its features, and what else it does to the page's styles.
DISPLAYS = {
    "light high contrast": ("screen", {"forced-colors": "active", "prefers-color-scheme": "light"}, ""),
    "dark high contrast": ("screen", {"forced-colors": "active", "prefers-color-scheme": "dark"}, ""),
    "paper": ("print", {}, "*, ::before, ::after { background: none !important }"),
}

# These are WCAG's least contrasts for a shape, and for words.
SHAPE, WORDS = 3, 4.5


@functools.cache
def luminance(color):
    red, green, blue = (c / 3294 if c <= 10 else ((c / 255 + 0.055) / 1.055) ** 2.4 for c in color)
    return 0.2126 * red + 0.7152 * green + 0.0722 * blue


def contrast(one, other):
    return (max(one, other) + 0.05) / (min(one, other) + 0.05)


def contrasts(tab, display, selector):
    """How far each match stands out from what's behind it."""
    media, features, styles = DISPLAYS[display]
    tab.emulate(media, {**features, "prefers-reduced-motion": "reduce"})
    tab.add_styles(f"{styles} {selector} {{ opacity: 0 !important }}")
    without = tab.pixels()
    tab.add_styles(styles)
    drawn, boxes = tab.pixels(), tab.boxes(selector)
    tab.add_styles("")
    tab.emulate("screen", {"prefers-reduced-motion": "reduce"})

    found = []
    for left, top, right, bottom in boxes:
        points = [(x, y) for x in range(left, right) for y in range(top, bottom)]
        pairs = {(luminance(drawn[y][x]), luminance(without[y][x])) for x, y in points}
        found.append(max((contrast(*pair) for pair in pairs), default=1))
    return found


def count_blanks(tab, display, within):
    return sum(it >= SHAPE for it in contrasts(tab, display, f"{within} .offer.torn"))


failures = []


def expect(is_true, failure):
    if not is_true:
        failures.append(failure)


def check_known_ledgers(tab):
    tab.resize(1280, 900)
    tab.visit("?level=magistrate&number=11")
    tab.click('[aria-label="Pencil in Mirror"]')
    tab.wait_for(".suspects .penciled")
    for display in ["light high contrast", "dark high contrast"]:
        slips = ["#board", "#exhibit-0", "#exhibit-4", "#exhibit-8", "#exhibit-12"]
        blanks = [count_blanks(tab, display, within) for within in slips]
        expect(blanks == [58, 1, 3, 5, 2], f"Magistrate No. 11 has {blanks} blanks in {display}")
        [mirror] = contrasts(tab, display, ".suspects .penciled b")
        expect(mirror >= WORDS, f"Mirror has a contrast of {mirror:.1f} in {display}")

    tab.visit("?level=auditor&number=5")
    blanks = count_blanks(tab, "paper", "#board")
    expect(blanks == 54, f"Auditor No. 5 has {blanks} blanks on paper")


with open_tab() as tab:
    check_known_ledgers(tab)

sys.exit("\n".join(failures) or None)
