#!/usr/bin/env -S python3 -B
"""A press or a release counts at its own time, though the page is busy and hears of it later."""
from support.busy_tab import BusyTab
from support.chromium import open_game


def space(tab, is_held):
    tab.move_key(" ", is_held)


def joyce_goes_right(tab, clicked, moves):
    """Joyce's reaches the first gate at 1500, and the page is busy from 1455 to 1515."""
    tab.start_batch()
    if clicked:
        tab.click(clicked)
    for time, hand, is_held in moves:
        if tab.now < 1455:
            tab.draw_until(min(time, 1455))
        tab.now = time
        hand(tab, is_held)
    tab.now = 1515
    tab.draw_until(2000)

    for hand, is_held in {hand: is_held for _, hand, is_held in moves}.items():
        if is_held:
            hand(tab, False)
    tab.move_key("Escape", True)
    return tab.run("document.querySelector('[data-for=joyce]').transform.baseVal[0].matrix.e") > 380


with open_game(BusyTab) as tab:
    for clicked in [None, ".board", "h1"]:
        assert joyce_goes_right(tab, clicked, [(1475, space, True)]), clicked
        assert not joyce_goes_right(tab, clicked, [(1505, space, True)]), clicked
        hold_and_let_go = [(1000, space, True), (1475, space, False)]
        assert not joyce_goes_right(tab, clicked, hold_and_let_go), clicked
