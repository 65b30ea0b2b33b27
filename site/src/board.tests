import test_tabs { BoundingBox, css, open_tab }
import ./guests { Household }
import ./playing { in_flight, letter, open_game, place_of, set_lever }

with test_tabs

test "the first tangle is drawn with its gates, loops and mailboxes" {
  tab = open_tab("/")
  expect tab.count(css(".gate")) == 4 and tab.count(css(".gate.reversed")) == 1
  expect tab.count(css(".loop")) == 2
  expect tab.texts(css(".mailbox .title"))
    == ["The goose", "Heart House", "Sun Terrace", "Leaf Lodge", "The goat"]
}

// The first gate's left chute leads to stop 1, and its right one to stop 5.
test "the first gate's signs and ribbons show the houses on each side" {
  tab = open_tab("/")
  expect tab.attribute(css(".signpost[data-to='1'] .seal"), "data-house") == "heart"
  expect tab.attribute(css(".pipe[data-to='1'] .ribbon"), "stroke") == "#e0475b"
  expect tab.count(css(".signpost[data-to='5'] .seal")) == 2
  expect tab.count(css(".pipe[data-to='5'] .ribbon")) == 2
  expect place_of(tab, ".signpost[data-to='1'] .seal").x < 0.0
  expect place_of(tab, ".signpost[data-to='5'] [data-house=sun]").x > 0.0
}

test "each envelope has the seal that's on its own household's mailbox" {
  tab = open_tab("/")
  surname = in_flight(tab)[each(0..3)]
  household = Household.from_name(surname.lower_ascii()) else panic("no such household")
  home = household.home.name
  expect tab.attribute(css("{letter(surname)} .seal"), "data-house") == home
  expect tab.attribute(css("[data-mailbox={home}] .seal"), "data-house") == home
}

test "each gate's arrow points down the side that's open, which is right for a held white gate" {
  set_time_limit(120s)
  is_held = each(false, true)
  tab = open_game()
  tab.set_reduced_motion(true)
  set_lever(tab, is_held)
  for (gates, is_white) in [(".gate:not(.reversed)", true), (".gate.reversed", false)] {
    arrows = tab.bounding_boxes(css("{gates} .arrow"))
    for index, pin in tab.bounding_boxes(css("{gates} .pin")) {
      lean = middle_x(arrows[index]) - middle_x(pin)
      expect if is_held == is_white { lean > 2.0 } else { lean < -2.0 }
    }
  }
}

fn middle_x(box: BoundingBox) -> F64 { box.x + box.width / 2.0 }
