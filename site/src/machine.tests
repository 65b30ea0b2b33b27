// The loops' signs, in the Elopement's shuffle 0. The express service opens at 33855.
import test_tabs { BrowserTab, css, wait }
import ./playing { OneShuffle, nudge_clock, open_game, start_with_slips }
import ./shuffles { Shuffles }

with test_tabs, Shuffles = OneShuffle { shuffle: 0 }

fn signs(tab: BrowserTab) -> List<Text> { tab.texts(css(".plate text")) }

test "in a watched perfect run, the signs change in the millisecond that the service opens" {
  set_time_limit(120s)
  tab = open_game()
  expect signs(tab) == ["SECOND CHANCE", "SECOND CHANCE"]
  tab.click("Watch a perfect run")
  nudge_clock(tab)
  wait(33_854ms)
  nudge_clock(tab)
  expect signs(tab) == ["SECOND CHANCE", "SECOND CHANCE"]
  wait(1ms)
  nudge_clock(tab)
  expect signs(tab) == ["EXPRESS", "EXPRESS"]

  tab.click("My turn")
  expect signs(tab) == ["SECOND CHANCE", "SECOND CHANCE"]
}

test "the signs read EXPRESS through a pause, until the player starts over" {
  set_time_limit(120s)
  tab = open_game()
  start_with_slips(tab, [36_346], until: 39_500)
  tab.press("escape")
  wait(10s)
  expect signs(tab) == ["EXPRESS", "EXPRESS"]
  tab.click("Start over")
  expect signs(tab) == ["SECOND CHANCE", "SECOND CHANCE"]
}
