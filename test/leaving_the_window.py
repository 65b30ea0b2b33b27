#!/usr/bin/env -S python3 -B
"""Going to another window pauses the game and lets go of the lever, though the page still shows."""
from support.chromium import Button, open_game

with open_game() as tab:
    tab.call("Emulation.setFocusEmulationEnabled", enabled=True)
    tab.click(Button("Start sorting"))
    tab.move_key(" ", True)
    assert tab.is_held() and tab.text(".banner") is None

    # A frame is the only other window that a headless browser will give the focus to.
    tab.run("document.body.appendChild(document.createElement('iframe')).contentWindow.focus()")
    tab.let_it_draw()
    assert tab.text(".banner") == "Paused"
    assert not tab.is_held()
