#!/usr/bin/env -S python3 -B
"""While one finger holds the lever, another can press the buttons."""
from itertools import cycle, product

from support.chromium import open_game

MAIN, OTHER = "#main-button", ".buttons button:last-child"
ELOPEMENT, CASTLE = "[aria-label='The Elopement']", "[aria-label='The Castle']"
BUTTONS = [MAIN, OTHER, CASTLE, ".settings button:first-child", ".settings button:last-child"]

# The buttons that lead to each phase.
PHASES = {"ready": [], "sorting": [MAIN], "paused": [MAIN, MAIN], "demo": [OTHER]}

# The finger on the button is 2. The other may go down or lift on either side of it.
ORDERS = [(1, 2, 2, 1), (1, 2, 1, 2), (2, 1, 2, 1), (2, 1, 1, 2)]


def go_to(tab, phase):
    tab.move_key("Escape", True)
    for button in [ELOPEMENT, ".settings [aria-pressed=false]", *PHASES[phase]]:
        tab.run(f"document.querySelector({button!r})?.click()")


def on_show(tab):
    texts = [tab.text(part) for part in [".desk h2", ".buttons"]]
    settings = "[...document.querySelectorAll('.settings button')].map(one => one.ariaPressed)"
    return texts, tab.run(settings)


def move_fingers(tab, order, targets):
    for finger in order:
        if finger in tab.fingers:
            tab.finger_up(finger)
        else:
            tab.finger_down(tab.middle(targets[finger]), finger)


with open_game() as tab:
    for size, surface in product([(375, 553), (390, 664)], [".lever", ".board"]):
        tab.resize(*size, is_phone=True)
        tab.tap(ELOPEMENT)
        tab.finger_down(tab.middle(surface))
        tab.tap(MAIN, finger=2)
        assert tab.text(MAIN) == "Pause", (size, surface)
        tab.tap(OTHER, finger=2)
        assert (tab.text(MAIN), tab.text(OTHER)) == ("Pause", "Start over"), (size, surface)
        tab.tap(MAIN, finger=2)
        assert tab.text(".banner") == "Paused", (size, surface)
        assert tab.text(".words strong") == "Held", (size, surface)
        tab.finger_up()
        assert tab.text(".banner") == "Paused" and not tab.is_held(), (size, surface)

    # Every button answers as it would to one finger. This window shows them all.
    tab.resize(390, 1200, is_phone=True)
    surfaces = cycle([".lever", ".board", ".board"])
    for phase, button in product(PHASES, BUTTONS):
        go_to(tab, phase)
        tab.tap(button)
        expected = on_show(tab)
        for order, surface in zip(ORDERS, surfaces):
            go_to(tab, phase)
            move_fingers(tab, order, {1: surface, 2: button})
            assert on_show(tab) == expected, (phase, button, order, surface)
            is_demo = tab.text(OTHER) == "My turn"
            assert is_demo or not tab.is_held(), (phase, button, order, surface)

    # A finger that slides off a button presses neither that one nor the one that it ends on.
    go_to(tab, "paused")
    before = on_show(tab)
    move_fingers(tab, [1, 2], {1: ".lever", 2: MAIN})
    tab.finger_move(tab.middle(OTHER), finger=2)
    move_fingers(tab, [2, 1], {})
    assert on_show(tab) == before

    # Nor does a finger that lay on a button while it was disabled, if it lifts during a pause.
    for button, (lands_when, taps) in product([OTHER, CASTLE], [("ready", 2), ("sorting", 1)]):
        go_to(tab, lands_when)
        tab.finger_down(tab.middle(button))
        for _ in range(taps):
            tab.tap(MAIN, finger=2)
        tab.finger_up()
        assert tab.text(".banner") == "Paused", (button, lands_when)

    # The finger on the chutes keeps its hold, though all that was under it is replaced.
    go_to(tab, "ready")
    tab.finger_down(tab.middle(".banner"))
    for button, label in [(CASTLE, "Start sorting"), (MAIN, "Pause"), (MAIN, "Carry on")]:
        tab.tap(button, finger=2)
        assert tab.text(MAIN) == label and tab.is_held(), label
    tab.finger_up()
    assert not tab.is_held()

    # Two fingers that zoom the page press nothing, though the buttons move along under them.
    go_to(tab, "paused")
    before, (x, y) = on_show(tab), tab.middle(OTHER)
    tab.finger_down((x - 20, y))
    tab.finger_down((x + 20, y), finger=2)
    for spread in range(25, 80, 5):
        tab.finger_move((x - spread, y))
        tab.finger_move((x + spread, y), finger=2)
    move_fingers(tab, [2, 1], {})
    assert tab.run("visualViewport.scale") > 1 and on_show(tab) == before
