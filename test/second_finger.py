#!/usr/bin/env -S python3 -B
"""While one finger holds the lever, another can press the buttons."""
from itertools import cycle, product

from support.chromium import PHASES, Button, open_game

START, PAUSE, CARRY_ON = Button("Start sorting"), Button("Pause"), Button("Carry on")
START_OVER, CASTLE = Button("Start over"), Button("The Castle")

# The finger on the button is 2. The other may go down or lift on either side of it.
ORDERS = [(1, 2, 2, 1), (1, 2, 1, 2), (2, 1, 2, 1), (2, 1, 1, 2)]


def on_show(tab):
    return tab.text(".desk h2"), tab.offered(), tab.is_pressed("Hints"), tab.is_pressed("Sound")


def move_fingers(tab, order, targets):
    for finger in order:
        if finger in tab.fingers:
            tab.finger_up(finger)
        else:
            tab.finger_down(tab.middle(targets[finger]), finger)


with open_game() as tab:
    for size, surface in product([(375, 553), (390, 664)], [".lever", ".board"]):
        tab.resize(*size, is_phone=True)
        tab.go_to("ready", by_touch=True)
        tab.finger_down(tab.middle(surface))
        for button in [START, START_OVER]:
            tab.tap(button, finger=2)
            assert tab.offered() == ["Pause", "Start over"], (size, surface, button)
        tab.tap(PAUSE, finger=2)
        assert tab.text(".banner") == "Paused", (size, surface)
        assert tab.text(".words strong") == "Held", (size, surface)
        tab.finger_up()
        assert tab.text(".banner") == "Paused" and not tab.is_held(), (size, surface)

    # Every button answers as it would to one finger. This window shows them all.
    tab.resize(390, 1200, is_phone=True)
    surfaces = cycle([".lever", ".board", ".board"])
    for phase, (_, offered) in PHASES.items():
        for button in map(Button, [*offered, "The Castle", "Hints", "Sound"]):
            tab.go_to(phase)
            tab.tap(button)
            expected = on_show(tab)
            for order, surface in zip(ORDERS, surfaces):
                tab.go_to(phase)
                move_fingers(tab, order, {1: surface, 2: button})
                assert on_show(tab) == expected, (phase, button, order, surface)
                is_demo = "My turn" in tab.offered()
                assert is_demo or not tab.is_held(), (phase, button, order, surface)

    # A finger that slides off a button presses neither that one nor the one that it ends on.
    tab.go_to("paused")
    before = on_show(tab)
    move_fingers(tab, [1, 2], {1: ".lever", 2: CARRY_ON})
    tab.finger_move(tab.middle(START_OVER), finger=2)
    move_fingers(tab, [2, 1], {})
    assert on_show(tab) == before

    # Nor does a finger that lay on a button while it was disabled, if it lifts during a pause.
    for lands_when, taps in [("ready", [START, PAUSE]), ("sorting", [PAUSE])]:
        _, (_, other_label) = PHASES[lands_when]
        for button in [Button(other_label), CASTLE]:
            tab.go_to(lands_when)
            tab.finger_down(tab.middle(button))
            for tapped in taps:
                tab.tap(tapped, finger=2)
            tab.finger_up()
            assert tab.text(".banner") == "Paused", (button, lands_when)

    # The finger on the chutes keeps its hold, though all that was under it is replaced.
    tab.go_to("ready")
    tab.finger_down(tab.middle(".banner"))
    for button, next_button in [(CASTLE, START), (START, PAUSE), (PAUSE, CARRY_ON)]:
        tab.tap(button, finger=2)
        assert tab.offered()[0] == next_button.label and tab.is_held(), button
    tab.finger_up()
    assert not tab.is_held()

    # Two fingers that zoom the page press nothing, though the buttons move along under them.
    tab.go_to("paused")
    before, (x, y) = on_show(tab), tab.middle(START_OVER)
    tab.finger_down((x - 20, y))
    tab.finger_down((x + 20, y), finger=2)
    for spread in range(25, 80, 5):
        tab.finger_move((x - spread, y))
        tab.finger_move((x + spread, y), finger=2)
    move_fingers(tab, [2, 1], {})
    assert tab.run("visualViewport.scale") > 1 and on_show(tab) == before
