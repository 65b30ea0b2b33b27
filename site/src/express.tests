// The express as the player sees it, in the Elopement's shuffle 0. The service opens at 33855.
import test_tabs { BrowserTab, css, wait }
import ./curve { Point }
import ./playing {
  OneShuffle, carry_on, follow_hints, is_seated, letter, nudge_clock, open_game, place_of,
  set_lever, start_with_slips, tally,
}
import ./shuffles { Shuffles }
import ./weddings { Wedding }

with test_tabs, Shuffles = OneShuffle { shuffle: 0 }

fn signs(tab: BrowserTab) -> List<Text> { tab.texts(css(".plate text")) }

test "in a watched perfect run, the signs change in the millisecond that the service opens" {
  set_time_limit(120s)
  tab = open_game()
  expect signs(tab) == ["SECOND CHANCE", "SECOND CHANCE"]
  tab.click("Watch a perfect run")
  nudge_clock(tab)
  wait(33_854ms)
  nudge_clock(tab)
  expect signs(tab) == ["SECOND CHANCE", "SECOND CHANCE"]
  wait(1ms)
  nudge_clock(tab)
  expect signs(tab) == ["EXPRESS", "EXPRESS"]

  tab.click("My turn")
  expect signs(tab) == ["SECOND CHANCE", "SECOND CHANCE"]
}

test "the signs read EXPRESS through a pause, until the player starts over" {
  set_time_limit(120s)
  tab = open_game()
  start_with_slips(tab, [36_346], until: 39_500)
  tab.press("escape")
  wait(10s)
  expect signs(tab) == ["EXPRESS", "EXPRESS"]
  tab.click("Start over")
  expect signs(tab) == ["SECOND CHANCE", "SECOND CHANCE"]
}

// Finch's reaches the right spring at 38445.
test "an express goes round its loop at an even speed" {
  set_time_limit(120s)
  plan = Wedding.elopement.layout()
  right_loop = plan.curves[plan.tangle.loops()[1].id]
  tab = open_game()
  start_with_slips(tab, [36_346], until: 38_445)
  for tenth in 0..=30 {
    nudge_clock(tab)
    expect (place_of(tab, letter("Finch")) - right_loop.at(F64(tenth) / 30.0)).length() < 0.1
    wait(100ms)
  }
}

test "a pause stops an express, and doesn't change its turn" {
  set_time_limit(120s)
  tab = open_game()
  start_with_slips(tab, [36_346], until: 39_500)
  tab.press("escape")
  stopped_at = place_of(tab, letter("Finch"))
  wait(10s)
  expect place_of(tab, letter("Finch")) == stopped_at
  carry_on(tab)
  expect place_of(tab, letter("Finch")) == stopped_at

  nudge_clock(tab)
  wait(1944ms)
  nudge_clock(tab)
  expect tab.texts(css(".hint.next")) == ["HOLD"] and tab.count(css(".arrival circle")) == 1
  wait(1ms)
  nudge_clock(tab)
  expect place_of(tab, letter("Finch")) == Point(380, 255)
}

// With the lever held from then on, Finch's is right at the first gate and wrong at the second.
test "the goat gets an express that slips again, and there's no word of a second post" {
  set_time_limit(120s)
  tab = open_game()
  start_with_slips(tab, [36_346], until: 39_500)
  set_lever(tab, true)
  wait(10s)
  expect tab.texts(css(".headline")) == ["11 of 12 households came"]
  expect tab.count(css(".place[data-for=finch] .goat")) == 1
  expect tab.count(css(".postmark")) == 0 and not tab.has_text(css(".seating"), "second post")
}

// Haas's reaches the right spring at 33905, and lies in the tray from 35375 to 35616.
test "an express that has to wait for a fair moment is on show in its tray" {
  set_time_limit(120s)
  tab = open_game()
  start_with_slips(tab, [31_806], until: 35_500)
  expect tab.texts(css(".pile .letter text")) == ["Haas"]
  follow_hints(tab, until: () => tally(tab)[2] == "0")
  expect tally(tab) == ["12", "0", "0"]
}

test "the help tells of the express" {
  expect open_game().has_text(css(".help"), "strays loop by express")
}
