import test_tabs { becomes_true, css }
import ./playing { follow_hints, open_game, tally }

with test_tabs

test "doing what the hints say delivers every invitation, and lights every window" {
  set_time_limit(120s)
  tab = open_game()
  tab.click("Start sorting")
  follow_hints(tab, until: () => tally(tab)[2] == "0")
  expect tally(tab) == ["12", "0", "0"] and tab.count(css(".window.lit")) == 12
}

test "hints can be turned off, and stay off" {
  tab = open_game()
  expect tab.count(css(".hint")) == 1
  tab.click("Hints")
  tab.reload()
  expect tab.count(css(".hint")) == 0 and tab.count(css(".arrival circle")) == 1
}
