#!/usr/bin/env -S python3 -B
"""The mouse's left button holds the lever, whatever its other buttons are doing."""
from itertools import permutations

from support.chromium import BUTTON_BITS, open_game


def toggle_and_check(tab, button):
    tab.toggle(button)
    assert tab.is_held() == ("left" in tab.buttons_down), (
        f"after a move of the {button} button, {sorted(tab.buttons_down)} are down, "
        f"and the lever is {'held' if tab.is_held() else 'released'}"
    )


with open_game() as tab:
    # Between them, these press and release each button with the other two in every position.
    for surface in [".lever", ".board"]:
        for slides_off in [False, True]:
            for order in permutations(BUTTON_BITS):
                tab.hover(surface)
                for button in order:
                    toggle_and_check(tab, button)
                if slides_off:
                    tab.hover("h1")
                for button in order:
                    toggle_and_check(tab, button)

    # A button that went down somewhere else doesn't let the left one jam the lever.
    tab.hover("h1")
    tab.toggle("middle")
    tab.hover(".board")
    toggle_and_check(tab, "left")
    tab.hover("h1")
    toggle_and_check(tab, "left")
    toggle_and_check(tab, "middle")
