import test_tabs { BrowserTab, becomes_true, css, wait }
import ./playing { Hand, is_held, is_seated, move_lever, open_game, tally }

with test_tabs

test "holding Space throws every gate, the reversed one the other way, and presses no button" {
  tab = open_game()
  as_released = css(".gate[data-side=left]:not(.reversed), .gate.reversed[data-side=right]")
  expect tab.count(as_released) == 4 and tab.count(css(".pipe.shut[data-to='5']")) == 1
  tab.key_down("space")
  tab.key_repeat("space")
  expect tab.count(as_released) == 0 and tab.count(css(".pipe.shut[data-to='1']")) == 1
  expect tab.is_visible("Held") and tab.count(css(".pipe.shut")) == 4
  tab.key_up("space")
  expect tab.count(as_released) == 4 and tab.is_visible("Released")
  expect tab.is_visible("Start sorting")
}

test "the lever stays held until both the key and the mouse let go" {
  tab = open_game()
  tab.key_down("space")
  tab.hover("Lever")
  tab.pointer_down()
  tab.key_up("space")
  expect is_held(tab)
  tab.pointer_up()
  expect not is_held(tab)
}

test "a press on the chutes that's let go somewhere else doesn't stick" {
  tab = open_game()
  tab.point_at(css(".board"), 300.0, 300.0)
  tab.pointer_down()
  tab.point_at(css(".board"), -150.0, 20.0)
  expect is_held(tab)
  tab.pointer_up()
  expect not is_held(tab)
}

test "a second finger keeps the lever held, and an interrupted touch lets it go" {
  tab = open_game()
  tab.click("Start sorting")
  tab.finger_down(css(".board"), 300.0, 300.0)
  tab.finger_down(css(".board"), 400.0, 400.0, finger: 2)
  tab.finger_up()
  expect is_held(tab)
  tab.cancel_touch()
  expect not is_held(tab)
}

test "Enter holds the lever while that has the focus" {
  tab = open_game()
  tab.focus("Lever")
  tab.key_down("enter")
  expect is_held(tab)
  tab.key_up("enter")
  expect not is_held(tab)
}

test "a finger that's on the chutes when the seating picture replaces them doesn't jam the lever" {
  set_time_limit(120s)
  tab = open_game()
  tab.click("Start sorting")
  tab.finger_down(css(".board"), 300.0, 300.0)
  wait(65s)
  tab.finger_up()
  tab.click("Sort again")
  expect not is_held(tab)
}

test "a mouse that's on the lever when a batch ends goes on holding it" {
  set_time_limit(120s)
  tab = open_game()
  tab.click("Start sorting")
  tab.hover("Lever")
  tab.pointer_down()
  wait(65s)
  expect tab.is_visible("Sort again") and is_held(tab)
}

// Presses a button without disturbing the hand that's on the lever.
fn press_with_other_hand(tab: BrowserTab, hand: Hand, button: Str) {
  if hand is :space | :enter { tab.click(button) } else { tab.press_in(button, "enter") }
}

test "every kind of hold lasts through every phase, until it's let go or the chutes go from under it" {
  set_time_limit(120s)
  hand = each(Hand.all)
  tab = open_game()
  move_lever(tab, hand, true)
  for button in [
    "Watch a perfect run", "My turn", "Start sorting", "Pause", "Start over", "The Elopement",
    "Start sorting", "Pause", "Carry on",
  ] {
    press_with_other_hand(tab, hand, button)
    expect is_held(tab) or button == "Watch a perfect run"
  }

  wait(30s)
  expect is_held(tab)
  wait(35s)
  expect is_seated(tab)
  is_still_held = hand is not :mouse_on_chutes | :finger_on_chutes
  expect is_held(tab) == is_still_held
  press_with_other_hand(tab, hand, "The Castle")
  expect is_held(tab) == is_still_held
  move_lever(tab, hand, false)
  expect not is_held(tab)
}

test "a hold that begins during a perfect run doesn't spoil it, and takes over at the picture" {
  set_time_limit(120s)
  hand = each(Hand.all)
  tab = open_game()
  tab.click("The Elopement")  // The perfect run of this second batch ends with the lever released.
  tab.click("Watch a perfect run")
  wait(15s)
  move_lever(tab, hand, true)
  expect becomes_true(55s, () => tally(tab) == ["12", "0", "0"]) and not is_held(tab)
  wait(1s)
  expect is_seated(tab)
  expect is_held(tab) == (hand is not :mouse_on_chutes | :finger_on_chutes)
  move_lever(tab, hand, false)
  expect not is_held(tab)
}
