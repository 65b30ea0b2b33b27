import test_tabs { BrowserTab, becomes_true, css, wait }
import ./curve { Point }
import ./playing {
  OneShuffle, carry_on, follow_hint, follow_hints, letter, nudge_clock, open_game, place_of,
  start_with_slips, tally,
}
import ./shuffles { Shuffles }
import ./weddings { Wedding }

with test_tabs, Shuffles = OneShuffle { shuffle: 0 }

// The surnames on show in the trays, with the one in front first.
fn in_trays(tab: BrowserTab) -> List<Text> { tab.texts(css(".pile .letter text")).reversed() }

test "each loop has a tray, which stays empty all through a perfect run" {
  set_time_limit(120s)
  tab = open_game()
  expect tab.count(css(".tray")) == 2 and tab.texts(css(".pile")) == ["TRAY", "TRAY"]
  tab.click("Watch a perfect run")
  expect not becomes_true(42s, () => tab.count(css(".pile .letter")) > 0)
  expect tally(tab) == ["12", "0", "0"]
}

// Doyle's reaches the left spring at 9690, and lies in the tray from 13633 to 17696.
test "an envelope lies still in its tray, and a pause stops its wait" {
  set_time_limit(120s)
  tab = open_game()
  start_with_slips(tab, [7591], until: 13_700)
  lying_at = place_of(tab, letter("Doyle"))
  expect in_trays(tab) == ["Doyle"] and lying_at.x == 34.0
  expect tab.attribute(css("{letter("Doyle")} > g"), "transform") == "rotate(0.0)"

  tab.press("escape")
  wait(10s)
  expect in_trays(tab) == ["Doyle"] and tally(tab) == ["1", "0", "11"]
  carry_on(tab)
  expect in_trays(tab) == ["Doyle"] and tally(tab) == ["1", "0", "11"]

  for tenth in 138..=218 {
    follow_hint(tab)
    wait(100ms)
    expect (place_of(tab, letter("Doyle")) == lying_at) == (tenth < 177)
    if tenth == 217 { expect tab.texts(css(".hint.next")) == ["LET GO"] }
  }

  expect place_of(tab, letter("Doyle")) == Point(380, 255)
  follow_hints(tab, until: () => tally(tab)[2] == "0")
  expect tally(tab) == ["12", "0", "0"]
}

test "starting over empties the trays" {
  tab = open_game()
  start_with_slips(tab, [7591], until: 13_700)
  tab.press("escape")
  expect in_trays(tab) == ["Doyle"]
  tab.click("Start over")
  expect in_trays(tab) == [] and tally(tab) == ["0", "0", "12"]
}

test "the next to leave is drawn in front, at the place where the loop goes on" {
  tab = open_game()
  tab.click("Start sorting")
  expect becomes_true(25s, () => in_trays(tab) == ["Costa", "Iqbal"])
  expect place_of(tab, letter("Costa")).x == 34.0 and place_of(tab, letter("Iqbal")).x == 88.0
}

test "a tray counts the others only while it has more than three" {
  set_time_limit(120s)
  tab = open_game()
  tab.click("The Village Hall")
  tab.click("Start sorting")
  tab.key_down("space")
  moments: List<(Duration, List<Text>, Text)> = [
    (32s, ["Osei", "Gupta", "Endo"], "TRAY"),
    (1s, ["Osei", "Gupta", "Endo"], "+1"),
    (1900ms, ["Gupta", "Endo", "Moss"], "TRAY"),
  ]
  for (pause, shown, label) in moments {
    wait(pause)
    nudge_clock(tab)
    expect in_trays(tab) == shown and place_of(tab, letter(shown[0])).x == 726.0
    expect tab.texts(css(".pile .label, .pile .others")) == ["TRAY", label]
  }
}

test "on the smallest phone, a tray of 11 shows three clear seals and +8, and covers nothing"
    with Shuffles = OneShuffle { shuffle: 1 } {
  set_time_limit(120s)
  tab = open_game()
  tab.resize(375, 553)
  tab.click("The Castle")
  tab.click("Start sorting")
  tab.key_down("space")
  expect becomes_true(60s, () => tab.texts(css(".others")) == ["+8"])

  // Each seal is as large as one in flight, and no envelope in front hides any of it.
  seals = tab.bounding_boxes(css(".pile .seal"))
  papers = tab.bounding_boxes(css(".pile .paper"))
  count = tab.bounding_box(css(".others"))
  expect seals.size == 3 and count.height >= 11.0
  for index, seal in seals {
    expect seal.width >= 11.0 and not papers[index + 1..].any(paper => paper.overlaps(seal))
    expect not papers[index].overlaps(count)
  }

  others = tab.bounding_boxes(css(".gate, .hint, .signpost, .letter:not(:has(.postmark))"))
  expect others.size > 21 and tab.count(css(".hint")) > 0
  for box in papers + [count] { expect not others.any(other => other.overlaps(box)) }

  wait(30s)
  expect tab.count(css(".place .goat")) == 24
}

test "at every wedding, the trays are clear of the gates, the signs and the incoming post" {
  set_time_limit(120s)
  tab = open_game()
  tab.resize(375, 553)
  for wedding in Wedding.all {
    tab.click(wedding.title)
    trays = tab.bounding_boxes(css(".tray"))
    others = tab.bounding_boxes(css(".gate, .hint, .signpost .seal, .plate, .banner, .letter"))
    expect trays.size == 2 and not trays.any(tray => others.any(other => other.overlaps(tray)))
  }
}

// Doyle's came by express, so it's back at the first gate sooner, though it leaves the tray later.
test "an express lies behind an envelope that leaves the tray before it" {
  set_time_limit(120s)
  tab = open_game()
  tab.click("The Village Hall")
  tab.click("Start sorting")
  tab.key_down("space")
  wait(47_700ms)
  expect in_trays(tab) == ["Haas", "Doyle"]
  front = place_of(tab, letter("Haas"))
  expect front.x == 726.0 and place_of(tab, letter("Doyle")).x == 672.0
  wait(400ms)
  expect in_trays(tab) == ["Doyle"] and place_of(tab, letter("Doyle")) == front
}

// Finch's reaches the right spring at 38445.
test "an express goes round its loop at an even speed" {
  set_time_limit(120s)
  layout = Wedding.elopement.layout()
  right_loop = layout.curves[layout.tangle.loops()[1].id]
  tab = open_game()
  start_with_slips(tab, [36_346], until: 38_445)
  for tenth in 0..=30 {
    nudge_clock(tab)
    expect (place_of(tab, letter("Finch")) - right_loop.at(F64(tenth) / 30.0)).length() < 0.1
    wait(100ms)
  }
}

test "a pause stops an express, and doesn't change its turn" {
  set_time_limit(120s)
  tab = open_game()
  start_with_slips(tab, [36_346], until: 39_500)
  tab.press("escape")
  stopped_at = place_of(tab, letter("Finch"))
  wait(10s)
  expect place_of(tab, letter("Finch")) == stopped_at
  carry_on(tab)
  expect place_of(tab, letter("Finch")) == stopped_at

  nudge_clock(tab)
  wait(1944ms)
  nudge_clock(tab)
  expect tab.texts(css(".hint.next")) == ["HOLD"] and tab.count(css(".arrival circle")) == 1
  wait(1ms)
  nudge_clock(tab)
  expect place_of(tab, letter("Finch")) == Point(380, 255)
}

// Haas's reaches the right spring at 33905, and lies in the tray from 35375 to 35616.
test "an express that has to wait for a fair moment is on show in its tray" {
  set_time_limit(120s)
  tab = open_game()
  start_with_slips(tab, [31_806], until: 35_500)
  expect tab.texts(css(".pile .letter text")) == ["Haas"]
  follow_hints(tab, until: () => tally(tab)[2] == "0")
  expect tally(tab) == ["12", "0", "0"]
}
