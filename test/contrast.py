#!/usr/bin/env python3
"""Checks, by its pixels, what the page shows in high contrast and on paper."""
import functools
import itertools
import sys

sys.dont_write_bytecode = True
from chromium import open_tab

# Each display has a kind of media, its features, and what else it does to the page's styles.
DISPLAYS = {
    "light high contrast": ("screen", {"forced-colors": "active", "prefers-color-scheme": "light"}, ""),
    "dark high contrast": ("screen", {"forced-colors": "active", "prefers-color-scheme": "dark"}, ""),
    "paper": ("print", {}, "*, ::before, ::after { background: none !important }"),
}

# These are WCAG's least contrasts for a shape, and for words.
SHAPE, WORDS = 3, 4.5


@functools.cache
def luminance(color):
    red, green, blue = (c / 3294 if c <= 10 else ((c / 255 + 0.055) / 1.055) ** 2.4 for c in color)
    return 0.2126 * red + 0.7152 * green + 0.0722 * blue


def contrast(one, other):
    return (max(one, other) + 0.05) / (min(one, other) + 0.05)


def open_ledger(tab, display, level, number, save="{}"):
    media, features, _ = DISPLAYS[display]
    tab.emulate(media, {**features, "prefers-reduced-motion": "reduce"})
    tab.run(f"localStorage['ledger-{level}-{number}'] = '{save}'")
    tab.visit(f"?level={level}&number={number}")


def contrasts(tab, display, selector):
    """How far each match stands out from what's behind it."""
    *_, styles = DISPLAYS[display]
    tab.add_styles(f"{styles} {selector} {{ opacity: 0 !important }}")
    without = tab.pixels()
    tab.add_styles(styles)
    drawn, boxes = tab.pixels(), tab.boxes(selector)

    found = []
    for left, top, right, bottom in boxes:
        points = [(x, y) for x in range(left, right) for y in range(top, bottom)]
        pairs = {(luminance(drawn(x, y)), luminance(without(x, y))) for x, y in points}
        found.append(max((contrast(*pair) for pair in pairs), default=1))
    return found


def count_blanks(tab, display, within):
    return sum(it >= SHAPE for it in contrasts(tab, display, f"{within} .offer.torn"))


failures = []


def expect(is_true, failure):
    if not is_true:
        failures.append(failure)


def check_known_ledgers(tab):
    tab.resize(1280, 900)
    for display in ["light high contrast", "dark high contrast"]:
        open_ledger(tab, display, "magistrate", 11)
        tab.click('[aria-label="Pencil in Mirror"]')
        tab.wait_for(".suspects .penciled")
        slips = ["#board", "#exhibit-0", "#exhibit-4", "#exhibit-8", "#exhibit-12"]
        blanks = [count_blanks(tab, display, within) for within in slips]
        expect(blanks == [58, 1, 3, 5, 2], f"Magistrate No. 11 has {blanks} blanks in {display}")
        [mirror] = contrasts(tab, display, ".suspects .penciled b")
        expect(mirror >= WORDS, f"Mirror has a contrast of {mirror:.1f} in {display}")

    open_ledger(tab, "paper", "auditor", 5)
    blanks = count_blanks(tab, "paper", "#board")
    expect(blanks == 54, f"Auditor No. 5 has {blanks} blanks on paper")


def check_all(tab, scene, display, selector, least):
    found = contrasts(tab, display, selector)
    faint = [it for it in found if it < least]
    expect(found and not faint, f"{scene}, in {display}: {len(faint)} of {selector} don't show")


# Between them, these are every kind of slip, nameplate and habit, chosen and under the pointer.
SAVE = (
    '{"settled":[9],"prices":[[[1,2],45],[[0,3],35]],'
    '"habits":[["ada","mirror"]],"crosses":[["ada","two"]]}'
)
SCENES = {
    "a locked deal": ["#slip-0.locked"],
    "an open deal": ["#slip-1.open"],
    "a settled deal": ["#slip-9.settled"],
    "a proved dossier": ["#person-otto"],
    "a penciled dossier": ["#person-ada"],
    "a habit just penciled": ["#person-ada", '[aria-label="Pencil in Four coins"]'],
    "a habit menu": ["#slip-1", "#pick-buyer"],
}


def check_scene(tab, display, scene, width, height):
    tab.resize(width, height)
    open_ledger(tab, display, "apprentice", 1, SAVE)
    for selector in SCENES[scene]:
        tab.click(selector)

    where = f"{scene} at {width} wide"
    has_menu = scene == "a habit menu"
    if not has_menu:
        check_all(tab, where, display, ".offer", SHAPE)

    # A printer darkens pale words, which isn't copied here.
    if display != "paper":
        within = ".habit-options" if has_menu else ":is(.ledger, .panel)"
        check_all(tab, where, display, f"{within} :is(b, small, .offer:not(.torn))", WORDS)


with open_tab() as tab:
    tab.visit("")
    check_known_ledgers(tab)
    for display, scene, size in itertools.product(DISPLAYS, SCENES, [(1280, 900), (340, 1400)]):
        check_scene(tab, display, scene, *size)

sys.exit("\n".join(failures) or None)
