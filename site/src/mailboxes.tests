import test_tabs { becomes_true, css, wait }
import ./guests { Household }
import ./playing { in_flight, open_game }

with test_tabs

test "a delivery puts a tick over its own house for a moment, and lights one window" {
  set_time_limit(120s)
  tab = open_game(has_sound: true)
  first = Household.from_name(in_flight(tab)[0].lower_ascii()) else panic("no such household")
  house = "[data-mailbox={first.home.name}]"
  tab.click("Watch a perfect run")
  expect becomes_true(10s, () => tab.count(css(".receipt")) == 1)
  expect tab.count(css("{house} .receipt.right")) == 1
  expect tab.count(css("{house} .lit")) == 1 and tab.count(css(".lit")) == 1
  wait(1s)
  expect tab.count(css("{house} .receipt")) == 0
}

test "a wrong delivery gets a cross" {
  set_time_limit(120s)
  tab = open_game(has_sound: true)
  tab.click("Start sorting")
  expect becomes_true(30s, () => tab.count(css("[data-mailbox=goose] .receipt")) == 1)
  expect tab.count(css(".receipt.right")) == 0
}
