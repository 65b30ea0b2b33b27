#!/usr/bin/env -S python3 -B
"""While one finger holds the lever, another can press the buttons."""
from itertools import product

from support.chromium import open_game

MAIN, OTHER = "#main-button", ".buttons button:last-child"

with open_game() as tab:
    for size, surface in product([(375, 553), (390, 664)], [".lever", ".board"]):
        tab.resize(*size, is_phone=True)
        tab.tap("[aria-label='The Elopement']")
        tab.finger_down(tab.middle(surface))
        tab.tap(MAIN, finger=2)
        assert tab.text(MAIN) == "Pause", (size, surface)
        tab.tap(OTHER, finger=2)
        assert (tab.text(MAIN), tab.text(OTHER)) == ("Pause", "Start over"), (size, surface)
        tab.tap(MAIN, finger=2)
        assert (tab.text(".banner"), tab.text(".words strong")) == ("Paused", "Held"), (size, surface)
        tab.finger_up()
        assert tab.text(".banner") == "Paused" and not tab.is_held(), (size, surface)
