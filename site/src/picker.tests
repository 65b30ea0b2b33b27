import test_tabs { BrowserTab, becomes_true, css, wait }
import ./playing { click_in, follow_hints, is_held, is_seated, open_game, set_lever, tally }

with test_tabs

fn disabled_count(tab: BrowserTab) -> Int { tab.count(css(".picker button:disabled")) }

test "choosing a wedding during a pause loads its tangle, ready to start" {
  (title, gates, invited) = each(
    ("The Village Hall", 5, "16"),
    ("The Garden Party", 6, "20"),
    ("The Castle", 7, "24"),
    ("The Royal Wedding", 7, "24"),
  )
  tab = open_game()
  tab.click("Start sorting")
  wait(5s)
  tab.click("Pause")
  tab.click(title)
  wait(10s)
  expect tab.texts(css(".desk h2")) == [title] and tab.count(css(".gate")) == gates
  expect tally(tab) == ["0", "0", invited]

  tab.press("enter")
  wait(6s)
  tab.press("escape")
  tab.click("The Elopement")
  expect tab.count(css(".gate")) == 4 and tab.count(css(".letter")) == 3
}

test "a stray press on a wedding leaves the batch running, and the keys working" {
  set_time_limit(120s)
  tab = open_game()
  tab.click("Start sorting")
  follow_hints(tab, until: () => tally(tab)[0] == "8")
  set_lever(tab, false)
  for title in ["The Elopement", "The Castle"] {
    click_in(tab, tab.bounding_box(title))
    expect tally(tab) == ["8", "0", "4"] and tab.is_disabled(title)
  }

  expect tab.texts(css("[aria-current=true] .name")) == ["The Elopement"]
  tab.key_down("space")
  expect is_held(tab)
  expect becomes_true(10s, () => tally(tab)[2] == "3")
  tab.press("escape")
  expect tab.is_visible("Paused")
  tab.press("enter")
  expect tab.is_visible("Ready in 3")
}

test "the weddings are disabled during the countdown, and enabled during a pause" {
  tab = open_game()
  expect disabled_count(tab) == 0
  for (button, disabled) in [("Start sorting", 5), ("Pause", 0), ("Carry on", 5), ("Pause", 0)] {
    tab.click(button)
    expect disabled_count(tab) == disabled
    expect tab.is_visible("Ready in 3") == (button == "Carry on")
  }

  tab.click("The Castle")
  expect tab.is_visible("Start sorting") and tally(tab) == ["0", "0", "24"]
}

test "the weddings stay disabled after the last landing, until the seating picture appears" {
  set_time_limit(120s)
  tab = open_game()
  tab.click("Start sorting")
  expect becomes_true(70s, () => tally(tab)[2] == "0")
  wait(800ms)
  expect not is_seated(tab) and disabled_count(tab) == 5
  wait(200ms)
  expect is_seated(tab) and disabled_count(tab) == 0
}

test "a wedding can be chosen in the middle of a perfect run" {
  tab = open_game()
  tab.click("Watch a perfect run")
  wait(5s)
  tab.click("The Village Hall")
  expect tab.is_visible("Start sorting") and tally(tab) == ["0", "0", "16"]
  expect tab.is_visible("Released")
}

test "the best result is kept through a worse one and a reload" {
  set_time_limit(120s)
  tab = open_game()
  tab.click("Start sorting")
  follow_hints(tab, until: () => tab.is_visible("Next wedding"))
  set_lever(tab, false)
  tab.click("Sort again")
  tab.click("Start sorting")
  expect becomes_true(70s, () => tab.is_visible("Sort again"))
  tab.reload()
  expect tab.texts(css(".best")) == ["12/12"]
    and tab.texts(css(".perfect .name")) == ["The Elopement"]
}

test "the last wedding keeps a result of its own, and offers no next one" {
  set_time_limit(120s)
  tab = open_game()
  tab.click("The Royal Wedding")
  tab.click("Start sorting")
  follow_hints(tab, until: () => is_seated(tab))
  expect tab.texts(css(".best")) == ["24/24"]
    and tab.texts(css(".perfect .name")) == ["The Royal Wedding"]
  expect tab.texts(css(".buttons button")) == ["Sort again", "Watch a perfect run"]
}

test "saved results that can't be read don't stop the game" {
  tab = open_game()
  tab.store(:local, "results", "nonsense")
  tab.reload()
  expect tab.is_visible("Start sorting") and tab.texts(css(".best")).is_empty()
}
