import test_tabs { becomes_true, css, wait }
import ./curve { Point }
import ./playing {
  OneShuffle, follow_hint, follow_hints, in_flight, is_seated, letter, open_game, place_of,
  set_lever, start_with_slips, tally,
}
import ./shuffles { Shuffles }

with test_tabs

test "doing what the hints say delivers every invitation, and lights every window" {
  set_time_limit(120s)
  tab = open_game()
  tab.click("Start sorting")
  follow_hints(tab, until: () => tally(tab)[2] == "0")
  expect tally(tab) == ["12", "0", "0"] and tab.count(css(".window.lit")) == 12
}

test "hints can be turned off, and stay off" {
  tab = open_game()
  expect tab.count(css(".hint")) == 1
  tab.click("Hints")
  tab.reload()
  expect tab.count(css(".hint")) == 0 and tab.count(css(".arrival circle")) == 1
}

test "the hint is on the gate that the next envelope is about to reach" {
  tab = open_game()
  tab.click("Watch a perfect run")
  wait(3650ms)  // The first envelope is now just short of its second gate.
  gate = place_of(tab, ".arrival:has(.hint.next)")
  expect gate.y == 405.0 and (place_of(tab, letter(in_flight(tab)[0])) - gate).length() < 60.0
}

test "the later hint is the one that comes next" {
  set_time_limit(120s)
  tab = open_game()
  tab.click("Watch a perfect run")
  var seen = Set<Text>()
  while seen.size < 2 {
    wait(100ms)
    [advice] = tab.texts(css(".hint.later")) else continue
    gate = place_of(tab, ".arrival:has(.hint.later)")
    expect becomes_true(2s, () => place_of(tab, ".arrival:has(.hint.next)") == gate)
    expect advice == "then {tab.texts(css(".hint.next"))[0].lower_ascii()}"
    seen.add(advice)
  }
}

test "a gate gets no ring until the envelope has passed the one before it" {
  tab = open_game()
  tab.click("The Royal Wedding")
  tab.click("Watch a perfect run")
  wait(1450ms)  // The first envelope is just short of the first gate.
  expect tab.count(css(".arrival")) == 2 and tab.count(css(".arrival circle")) == 1
  expect place_of(tab, ".arrival:has(circle)").y == 255.0
  expect place_of(tab, ".arrival:has(.hint.later)").y == 335.0
}

// Novak's goes the wrong way at 30256, and reaches the gate on the left at 32320. Bloom's needs the
// opposite at the first gate, 308 ms later.
test "a stray's gate gets no hint or ring if there isn't time for the flip"
    with Shuffles = OneShuffle { shuffle: 0 } {
  set_time_limit(120s)
  tab = open_game()
  start_with_slips(tab, [30_256], until: 30_300, wedding: :village)
  novaks_gate = css(".arrival[transform='translate({Point(190, 385).svg()})']")
  for _ in 303..323 {
    expect tab.count(novaks_gate) == 0
    follow_hint(tab)
    wait(100ms)
  }

  expect tab.texts(css(".hint.next")) == ["LET GO"]
  expect place_of(tab, ".arrival:has(.hint.next)") == Point(380, 255)
  expect (place_of(tab, letter("Novak")) - Point(190, 385)).length() < 5.0
  follow_hints(tab, until: () => is_seated(tab))
  expect tab.texts(css(".headline")) == ["15 of 16 households came"]
}

test "with hints off, a stray's gate still gets its ring"
    with Shuffles = OneShuffle { shuffle: 0 } {
  tab = open_game()
  tab.click("Hints")
  start_with_slips(tab, [1500], until: 3000)
  expect tab.count(css(".arrival circle")) == 1
  expect place_of(tab, ".arrival:has(circle)") == Point(175, 405)
  expect tab.count(css(".hint")) == 0
  expect not tab.has_text(css("main"), "HOLD") and not tab.has_text(css("main"), "LET GO")
}
