#!/usr/bin/env -S python3 -B
"""A flip, a delivery and a stray each start their own sound, unless Sound is off."""
from support.chromium import Button, open_game

CLACK, CHIME, HONK = "triangle", "sine", "sawtooth"


def count(figure):
    return f"Number(document.querySelectorAll('.tally dd')[{figure}].textContent)"


def sounds_since_last_time(tab):
    return tab.run("started.splice(0)")


with open_game() as tab:
    tab.run("""
        window.started = []
        const start = OscillatorNode.prototype.start
        OscillatorNode.prototype.start = function (time) {
            started.push(this.type)
            start.call(this, time)
        }
    """)
    tab.click(".lever")
    assert sounds_since_last_time(tab) == [CLACK, CLACK]

    tab.click(Button("The Royal Wedding"))
    tab.click(Button("Watch a perfect run"))
    tab.wait_until(f"{count(0)} >= 2")
    sounds, delivered = tab.run(f"[started, {count(0)}]")
    assert sounds == [CHIME] * delivered, sounds

    # With the Royal Wedding's lever left alone, everything goes to the goat.
    tab.click(Button("My turn"))
    sounds_since_last_time(tab)
    tab.click(Button("Start sorting"))
    tab.wait_until(f"{count(1)} >= 1")
    sounds, astray = tab.run(f"[started, {count(1)}]")
    assert sounds == [HONK] * astray, sounds

    tab.click(Button("Sound"))
    sounds_since_last_time(tab)
    tab.click(".lever")
    tab.wait_until(f"{count(1)} > {tab.run(count(1))}")
    assert sounds_since_last_time(tab) == []
