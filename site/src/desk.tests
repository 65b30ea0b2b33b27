import test_tabs { becomes_true, css, wait }
import ./playing {
  OneShuffle, countdown, follow_hints, in_flight, is_held, is_seated, open_game, start_with_slips,
  tally,
}
import ./shuffles { Shuffles }

with test_tabs

test "the perfect run ignores the player, sets no record, and hands back the same batch" {
  set_time_limit(120s)
  tab = open_game()
  tab.click("The Royal Wedding")
  first_few = in_flight(tab)
  tab.click("Watch a perfect run")
  tab.key_down("space")
  expect not is_held(tab)
  wait(65s)
  expect tally(tab) == ["24", "0", "0"] and tab.texts(css(".best")).is_empty()
  tab.click("My turn")
  expect in_flight(tab) == first_few and tally(tab) == ["0", "0", "24"] and is_held(tab)
}

test "the player can cut a perfect run short, and gets the lever back released" {
  tab = open_game()
  tab.click("Watch a perfect run")
  expect becomes_true(10s, () => is_held(tab))
  tab.click("My turn")
  expect not is_held(tab) and tab.is_focused("Start sorting")
}

test "a perfect run can be paused, and is still the page's when it carries on"
    with Shuffles = OneShuffle { shuffle: 0 } {
  set_time_limit(120s)
  tab = open_game()
  tab.click("Watch a perfect run")
  wait(10s)
  tab.press("escape")
  expect tab.texts(css(".banner")) == ["Paused"]
  expect tab.texts(css(".buttons button")) == ["Carry on", "My turn"]

  tab.click("Carry on")
  expect tab.texts(css(".banner")) == ["Ready in 3"]
  wait(countdown)
  expect tab.texts(css(".banner")) == ["Watching a perfect run"]

  expect becomes_true(40s, () => is_seated(tab))
  expect tab.texts(css(".headline")) == ["12 of 12 households came"]
  expect tab.texts(css(".best")).is_empty() and tab.stored(:local, "results") is none
}

test "the lever is the player's again at the seating picture of a perfect run that ended held" {
  set_time_limit(120s)
  tab = open_game()
  first_few = in_flight(tab)
  tab.click("Watch a perfect run")
  expect becomes_true(70s, () => tally(tab) == ["12", "0", "0"]) and tab.is_visible("Held")
  wait(1s)
  expect is_seated(tab) and tab.is_visible("Released")
  tab.key_down("space")
  expect tab.is_visible("Held")
  tab.key_up("space")
  expect tab.is_visible("Released")

  expect tab.texts(css(".buttons button")) == ["My turn", "Watch a perfect run"]
  expect tab.texts(css(".best")).is_empty()
  tab.click("My turn")
  expect in_flight(tab) == first_few and tally(tab) == ["0", "0", "12"]
}

test "a good result leads on to the next wedding" {
  set_time_limit(120s)
  tab = open_game()
  tab.click("Start sorting")
  follow_hints(tab, until: () => tab.is_visible("Next wedding"))
  tab.press("enter")
  expect tab.texts(css(".desk h2")) == ["The Village Hall"] and tally(tab) == ["0", "0", "16"]
}

test "three quarters of a batch offers the next wedding, and one fewer doesn't"
    with Shuffles = OneShuffle { shuffle: 0 } {
  set_time_limit(120s)
  (slip_count, came, main, other) =
    each((3, 9, "Next wedding", "Sort again"), (4, 8, "Sort again", "Watch a perfect run"))
  tab = open_game()
  start_with_slips(tab, [5902, 12_962, 19_462, 25_402][..slip_count], until: 42_000)
  expect tab.texts(css(".headline")) == ["{came} of 12 households came"]
  expect tab.texts(css(".buttons button")) == [main, other]
  expect tab.texts(css(".best")) == ["{came}/12"]
}

test "starting over takes a pause first, so that a stray tap can't do it" {
  tab = open_game()
  tab.click("Start sorting")
  wait(25s)
  expect tab.is_disabled("Start over") and tally(tab) != ["0", "0", "12"]
  tab.click("Pause")
  tab.click("Start over")
  expect tally(tab) == ["0", "0", "12"] and tab.is_focused("Start sorting")
}

test "Enter presses the main button once, whatever was clicked last" {
  set_time_limit(120s)
  clicked = each(css(".board"), css("h1"), css(".tally"), "Lever", "Hints", "Sound")
  tab = open_game()
  tab.click("Start sorting")
  tab.click(clicked)
  tab.press("escape")
  expect tab.is_visible("Paused")
  tab.key_down("enter")
  tab.key_repeat("enter")
  expect tab.is_visible("Ready in 3") and not is_held(tab)
}

test "Enter leaves the seating picture after a batch that was played on the chutes" {
  set_time_limit(120s)
  tab = open_game()
  tab.click("Start sorting")
  tab.click(css(".board"))
  expect becomes_true(70s, () => tab.is_visible("Sort again"))
  tab.press("space")
  expect is_seated(tab)
  tab.press("enter")
  expect tab.is_focused("Start sorting") and tally(tab) == ["0", "0", "12"]
}

test "Enter presses only the control that the keyboard has moved to" {
  tab = open_game()
  tab.press_in("Hints", "enter")
  expect tab.attribute("Hints", "aria-pressed") == "false" and tab.is_visible("Start sorting")
  tab.press_in("Lever", "enter")
  expect tab.is_visible("Start sorting")
}
