#!/usr/bin/env -S python3 -B
"""A press or a release counts at its own time, though the page is busy and hears of it later."""
from itertools import product

from support.busy_tab import BusyTab
from support.chromium import Button, open_game


def space(tab, is_held):
    tab.move_key(" ", is_held)


def enter(tab, is_held):
    if is_held:
        tab.run("document.querySelector('.lever').focus()")
    tab.move_key("Enter", is_held)


def mouse_on(surface, lets_go_on=None):
    def mouse(tab, is_held):
        tab.hover(surface if is_held else lets_go_on or surface)
        tab.toggle("left")

    return mouse


def mouse_with_middle_button(tab, is_held):
    tab.hover(".lever")
    for button in ["middle", "left"] if is_held else ["left", "middle"]:
        tab.toggle(button)


def finger_on(surface):
    def finger(tab, is_held):
        if is_held:
            tab.finger_down(tab.middle(surface))
        else:
            tab.finger_up()

    return finger


HANDS = {
    "Space": space,
    "Enter": enter,
    "the mouse on the lever": mouse_on(".lever"),
    "the mouse on the chutes": mouse_on(".board"),
    "the mouse, sliding off the lever": mouse_on(".lever", lets_go_on="h1"),
    "the mouse, with another button down": mouse_with_middle_button,
    "a finger on the lever": finger_on(".lever"),
    "a finger on the chutes": finger_on(".board"),
}


def joyce_goes_right(tab, clicked, moves):
    """Joyce's reaches the first gate at 1500, and the page is busy from 1455 to 1515."""
    tab.start_batch()
    if clicked:
        tab.click(clicked)
    for time, hand, is_held in moves:
        if tab.now < 1455:
            tab.draw_until(min(time, 1455))
        tab.now = time
        hand(tab, is_held)
    tab.now = 1515
    tab.draw_until(2000)

    for hand, is_held in {hand: is_held for _, hand, is_held in moves}.items():
        if is_held:
            hand(tab, False)
    tab.move_key("Escape", True)
    return tab.run("document.querySelector('[data-for=joyce]').transform.baseVal[0].matrix.e") > 380


with open_game(BusyTab) as tab:
    for clicked in [None, ".board", "h1"]:
        assert joyce_goes_right(tab, clicked, [(1475, space, True)]), clicked
        assert not joyce_goes_right(tab, clicked, [(1505, space, True)]), clicked
        hold_and_let_go = [(1000, space, True), (1475, space, False)]
        assert not joyce_goes_right(tab, clicked, hold_and_let_go), clicked

    # No place that can be clicked makes a key late.
    buttons = [Button(label) for label in ["Lever", "Hints", "The Elopement", "Start over"]]
    for clicked, is_held in product([".tally", ".help li", *buttons], [True, False]):
        moves = [(1000, space, not is_held), (1475, space, is_held)]
        assert joyce_goes_right(tab, clicked, moves) == is_held, (clicked, is_held)

    # Every hand counts at its own time, and none makes the next one late.
    for name, hand in HANDS.items():
        for last, is_in_time in [(1485, True), (1505, False)]:
            press = [(1465, hand, True), (1475, hand, False), (last, hand, True)]
            release = [(1465, hand, True), (last, hand, False)]
            assert joyce_goes_right(tab, None, press) == is_in_time, (name, "pressed at", last)
            assert joyce_goes_right(tab, None, release) != is_in_time, (name, "let go at", last)

    # Nor does a click in a margin, however wide the window is.
    tab.resize(2400, 800)
    for corner in [(1, 1), (2380, 798)]:
        assert joyce_goes_right(tab, corner, [(1475, space, True)]), corner
