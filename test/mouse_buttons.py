#!/usr/bin/env -S python3 -B
"""The mouse's main button holds the lever, whatever its other buttons are doing."""
from support.chromium import open_game

with open_game() as tab:
    tab.hover(".lever")
    tab.toggle("left")
    tab.toggle("right")
    assert tab.is_held()
    tab.toggle("left")
    assert not tab.is_held(), "the main button is up, but the lever is still held"
