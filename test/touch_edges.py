#!/usr/bin/env -S python3 -B
"""A touch whose center is on the chutes holds the lever, however near it is to a button."""
from itertools import product

from support.chromium import open_game


def start(tab, main_label):
    tab.move_key("Escape", True)
    tab.tap("[aria-label='The Elopement']")
    while tab.text("#main-button") != main_label:
        tab.tap("#main-button")


def check_touch(tab, point, radius):
    def on_show():
        return tab.text(".desk h2"), tab.text(".buttons"), tab.run("JSON.stringify(localStorage)")

    before, where = on_show(), (tab.run("[innerWidth, innerHeight]"), point, radius)
    tab.finger_down(point, radius=radius)
    assert tab.is_held(), where
    tab.finger_up()
    assert not tab.is_held() and on_show() == before, where


with open_game() as tab:
    for size, main_label in product([(375, 553), (390, 664)], ["Pause", "Carry on"]):
        tab.resize(*size, is_phone=True)
        start(tab, main_label)
        chutes = tab.box(".board")
        for below, radius in [(3, 10), (8, 20)]:
            check_touch(tab, (chutes["x"] + chutes["width"] / 2, chutes["y"] + below), radius)

        if main_label == "Carry on":
            tab.finger_down(tab.middle("[aria-label='The Garden Party']"), radius=20)
            tab.finger_up()
            assert tab.text(".desk h2") == "The Garden Party", size
