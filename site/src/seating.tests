import test_tabs { BrowserTab, css, wait }
import ./guests { Household, Mailbox }
import ./playing {
  OneShuffle, follow_hints, in_flight, is_seated, letter, open_game, place_of, set_lever,
  start_with_slips, tally,
}
import ./shuffles { Shuffles }

with test_tabs

test "after a perfect run, each household sits at its own house's table" {
  set_time_limit(120s)
  tab = open_game()
  tab.click("Watch a perfect run")
  wait(50s)
  expect tab.texts(css(".headline")) == ["12 of 12 households came"]
  expect tab.texts(css(".house")) == ["Heart House", "Sun Terrace", "Leaf Lodge"]
  expect tab.texts(css("[data-house=sun] .surname")) == ["Endo", "Finch", "Gupta", "Haas"]
  expect tab.count(css(".place .person")) == 24 and tab.count(css(".missed")) == 0
  expect tab.count(css(".confetti")) > 0
  expect tab.count(css(".postmark")) == 0 and not tab.has_text(css(".seating"), "second post")
}

test "a lever that's never held seats twelve geese, and one that's always held seats twelve goats" {
  set_time_limit(120s)
  (is_held, animal) = each((false, "goose"), (true, "goat"))
  tab = open_game()
  tab.click("Start sorting")
  set_lever(tab, is_held)
  wait(65s)
  expect tab.texts(css(".headline")) == ["0 of 12 households came"]
  expect tab.texts(css(".verdict")) == ["Legally speaking, this is now a farm."]
  expect tab.count(css(".place .{animal}")) == 12
    and tab.count(css(".instead", text: "a {animal}")) == 12
  expect tab.count(css(".place .person, .confetti")) == 0
  expect (tab.count(css(".cake.eaten")) == 1) == is_held
  expect tab.count(css(".postmark")) == 0 and not tab.has_text(css(".seating"), "second post")
}

// Follows the hints to the end, except while one invitation passes the gate that's this far down.
fn play_with_one_slip(tab: BrowserTab, surname: Str, gate_y: F64) {
  follow_hints(tab, until: () => in_flight(tab).has(surname))
  follow_hints(tab, until: () => place_of(tab, letter(surname)).y > gate_y - 30.0)
  set_lever(tab, not playing.is_held(tab))
  wait(400ms)
  follow_hints(tab, until: () => not in_flight(tab).has(surname))
  expect "{tab.count(css(".window.lit"))}" == tally(tab)[0]  // A stray lights no window.
  follow_hints(tab, until: () => is_seated(tab))
}

test "a slip at the last gate puts a stranger in that household's place" {
  set_time_limit(120s)
  tab = open_game()
  tab.click("Start sorting")
  play_with_one_slip(tab, "Endo", 545.0)
  expect tab.texts(css(".headline")) == ["11 of 12 households came"]
    and tally(tab) == ["11", "1", "0"]
  expect tab.name_of(css(".missed"))
    == "A stranger from Leaf Lodge came instead of the Endo household."
  expect tab.count(css(".place[data-for=endo] .disguise")) == 1
  expect tab.count(css(".place[data-for=endo] .seal[data-house=leaf]")) == 1
}

test "the verdict changes once more go astray than come" with Shuffles = OneShuffle { shuffle: 0 } {
  set_time_limit(120s)
  (slip_count, came, line) = each(
    (6, 6, "Nobody is going to mention the false mustache."),
    (7, 5, "The couple are meeting a lot of new people."),
  )
  slips = [5902, 12_962, 19_462, 25_402, 28_722, 32_042, 33_717]
  tab = open_game()
  start_with_slips(tab, slips[..slip_count], until: 42_000)
  expect tab.texts(css(".headline")) == ["{came} of 12 households came"]
  expect tab.texts(css(".verdict")) == [line]
}

test "animals in exactly half the places aren't a farm" with Shuffles = OneShuffle { shuffle: 0 } {
  set_time_limit(120s)
  slips = [
    3991, 7591, 11_051, 14_371, 16_628, 17_551, 20_591, 24_291, 27_611, 30_931, 34_946, 37_146,
  ]
  tab = open_game()
  start_with_slips(tab, slips, until: 45_000)
  expect tab.texts(css(".place:has(.goose) .surname")) == ["Abara", "Costa", "Doyle"]
  expect tab.texts(css(".place:has(.goat) .surname")) == ["Endo", "Iqbal", "Joyce"]
  expect tab.texts(css(".verdict")) == ["Quite a day, until a goat found the cake."]
  expect not tab.has_text(css(".seating"), "second post")
}

test "a slip into a loop can be put right" {
  set_time_limit(120s)
  tab = open_game()
  tab.click("Start sorting")
  follow_hints(tab, until: () => tab.texts(css(".waiting")) == ["0"])
  play_with_one_slip(tab, in_flight(tab).reversed()[0], 405.0)
  expect tally(tab) == ["12", "0", "0"]
  expect tab.texts(css(".verdict")) == ["Everyone came, even if the post took the scenic route."]
}

test "each rescued invitation's place card has the postmark, and the picture counts them"
    with Shuffles = OneShuffle { shuffle: 0 } {
  set_time_limit(120s)
  (slips, rescued) = each(
    (List.filled(1, 3991), List<Text>.filled(1, "Joyce")),
    ([11_051, 20_591], ["Abara", "Iqbal"]),

    // These go by express.
    ([36_346], ["Finch"]),
    ([34_146, 36_346], ["Bloom", "Finch"]),
  )
  tab = open_game()
  start_with_slips(tab, slips, until: slips[slips.size - 1])
  follow_hints(tab, until: () => is_seated(tab))
  expect tab.texts(css(".headline")) == ["12 of 12 households came"]
  expect tab.texts(css(".second-post")) == ["{rescued.size} came by second post"]
  expect tab.has_text(css(".seating"), "second post")
  expect tab.texts(css(".place:has(.postmark) .surname")) == rescued
  expect tab.name_of(css(".place[data-for={rescued[0].lower_ascii()}]"))
    == "The {rescued[0]} household came, by second post."
  expect tab.name_of(css(".place[data-for=doyle]")) == "The Doyle household came."
}

// With the lever held from then on, Finch's is right at the first gate and wrong at the second.
test "the goat gets an express that slips again, and there's no word of a second post"
    with Shuffles = OneShuffle { shuffle: 0 } {
  set_time_limit(120s)
  tab = open_game()
  start_with_slips(tab, [36_346], until: 39_500)
  set_lever(tab, true)
  wait(10s)
  expect tab.texts(css(".headline")) == ["11 of 12 households came"]
  expect tab.count(css(".place[data-for=finch] .goat")) == 1
  expect tab.count(css(".postmark")) == 0 and not tab.has_text(css(".seating"), "second post")
}

test "whatever a place's tooltip says is also drawn there, and not just as a color" {
  set_time_limit(120s)
  tab = open_game()
  tab.click("The Royal Wedding")
  tab.click("Start sorting")
  while not is_seated(tab) {
    set_lever(tab, not playing.is_held(tab))
    wait(1100ms)
  }

  var kinds_seen = Set<Text>()
  for household in Household.all {
    place = ".place[data-for={household.name}]"
    instead = tab.texts(css("{place} .instead")).join("")
    sender = Mailbox.all.first_where(
      house => tab.count(css("{place} .seal[data-house={house.name}]")) == 1
    )

    who = if sender is some(house) { "{instead} from {house.title}" } else { instead }
    party = "the {tab.texts(css("{place} .surname"))[0]} household"
    how = if tab.count(css("{place} .postmark")) == 1 { ", by second post" } else { "" }
    drawn = if who == "" { "{party} came{how}." } else { "{who} came instead of {party}." }
    expect tab.name_of(css(place)).lower_ascii() == drawn.lower_ascii()
    kinds_seen.add(instead)
  }

  expect kinds_seen.size == 4
}
