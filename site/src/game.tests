import test_tabs { becomes_true, css, wait }
import ./curve { Point }
import ./playing { carry_on, in_flight, letter, nudge_clock, open_game, place_of, tally }

with test_tabs

test "three envelopes wait in the chute, and the first reaches its gate in a second and a half" {
  tab = open_game()
  wait(5s)
  expect in_flight(tab).size == 3 and tab.texts(css(".waiting")) == ["9"]
  expect tally(tab) == ["0", "0", "12"]
  tab.press("enter")
  wait(1550ms)
  expect (place_of(tab, letter(in_flight(tab)[0])) - Point(380, 255)).length() < 12.0
}

test "with the lever left alone, everything goes round the left loop and astray" {
  set_time_limit(120s)
  tab = open_game()
  tab.click("Start sorting")
  expect becomes_true(10s, () => tab.count(css(".postmark")) == 1)
  expect becomes_true(60s, () => tab.count(css(".letter")) == 0)
  expect tally(tab) == ["0", "12", "0"] and tab.texts(css(".waiting")) == ["0"]
  expect tab.count(css(".lit")) == 0
  tab.press("escape")  // It's too late to pause.
  wait(1s)
  tab.click("Sort again")
  expect tally(tab) == ["0", "0", "12"]
}

test "a pause stops the envelopes, and they go on from there after a countdown" {
  tab = open_game()
  tab.click("Start sorting")
  wait(1s)
  tab.press("escape")
  first = letter(in_flight(tab)[0])
  stopped_at = place_of(tab, first)
  wait(20s)
  tab.click("Carry on")
  expect tab.is_visible("Ready in 3")
  wait(1700ms)
  expect tab.is_visible("Ready in 1") and place_of(tab, first) == stopped_at
  wait(450ms)
  expect 10.0 < (place_of(tab, first) - stopped_at).length() < 45.0
}

test "a pause neither loses nor gains a millisecond" {
  (delay, goes_right) = each((499ms, true), (500ms, false))
  tab = open_game()
  tab.click("Start sorting")
  wait(1s)
  tab.click("Pause")
  wait(5s)
  carry_on(tab)
  wait(delay)
  tab.key_down("space")
  wait(1s)
  expect (place_of(tab, letter(in_flight(tab)[0])).x > 380.0) == goes_right
}

test "a second batch's clock starts from nothing" {
  tab = open_game()
  tab.click("Start sorting")
  wait(5s)
  for button in ["Pause", "Start over", "Start sorting"] { tab.click(button) }
  wait(1500ms)
  expect place_of(tab, letter(in_flight(tab)[0])) == Point(380, 255)
}

test "a countdown can be paused too" {
  tab = open_game()
  for button in ["Start sorting", "Pause", "Carry on", "Pause"] { tab.click(button) }
  wait(20s)
  expect tab.is_visible("Paused") and tally(tab) == ["0", "0", "12"]
}

test "leaving the tab pauses the game and lets go of the lever" {
  tab = open_game()
  tab.click("Start sorting")
  tab.key_down("space")
  tab.hide()
  tab.show()
  expect tab.is_visible("Paused") and not playing.is_held(tab)
}

test "a flip 10 ms before an arrival counts, and one 10 ms after it is too late" {
  (delay, goes_right) = each((1490ms, true), (1510ms, false))
  tab = open_game()
  tab.click("Start sorting")
  nudge_clock(tab)
  wait(delay)
  tab.key_down("space")
  wait(1s)
  expect (place_of(tab, letter(in_flight(tab)[0])).x > 380.0) == goes_right
}
