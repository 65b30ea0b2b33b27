#!/usr/bin/env -S python3 -B
"""A touch whose center is on the chutes or the lever holds it, however near it is to a button."""
from itertools import product

from support.busy_tab import BusyTab
from support.chromium import Button, open_game


def check_touch(tab, point, radius):
    def on_show():
        return tab.text(".desk h2"), tab.offered(), tab.run("JSON.stringify(localStorage)")

    before, where = on_show(), (tab.run("[innerWidth, innerHeight]"), point, radius)
    tab.finger_down(point, radius=radius)
    assert tab.is_held(), where
    tab.finger_up()
    assert not tab.is_held() and on_show() == before, where


def points_round(box):
    """These are a pixel inside each edge, and go as far as the rounded corners."""
    left, right, top, bottom = box["left"], box["right"], box["top"], box["bottom"]
    for share in [0, 0.3, 0.7, 1]:
        x, y = left + 14 + (right - left - 28) * share, top + 14 + (bottom - top - 28) * share
        yield from [(x, top + 1), (x, bottom - 1), (left + 1, y), (right - 1, y)]


with open_game() as tab:
    for size, phase in product([(375, 553), (390, 664)], ["sorting", "paused"]):
        tab.resize(*size, is_phone=True)
        tab.go_to(phase, by_touch=True)
        chutes = tab.box(".board")
        for below, radius in [(3, 10), (8, 20)]:
            check_touch(tab, (chutes["x"] + chutes["width"] / 2, chutes["y"] + below), radius)

        if phase == "paused":
            tab.finger_down(tab.middle(Button("The Garden Party")), radius=20)
            tab.finger_up()
            assert tab.text(".desk h2") == "The Garden Party", size

    for size, phase in product([(375, 553), (390, 740), (844, 390)], ["sorting", "paused"]):
        tab.resize(*size, is_phone=True)
        for surface, radii in [(".board", [10, 25]), (".lever", [25])]:
            tab.go_to(phase, by_touch=True)
            for point, radius in product(points_round(tab.box(surface)), radii):
                check_touch(tab, point, radius)

# A flip that comes after the seating picture has replaced the chutes doesn't dismiss it.
with open_game(BusyTab) as tab:
    tab.resize(390, 664, is_phone=True)
    tab.start_batch()
    tab.draw_until(70_000)
    tab.wait_until("document.querySelector('.seating')")
    tab.now = 0  # An input can't be stamped in the future.
    for point in points_round(tab.box(".seating")):
        tab.finger_down(point, radius=25)
        tab.finger_up()
    assert tab.text(".headline") == "0 of 12 households came"
