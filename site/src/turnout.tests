import ./arrivals { upcoming }
import ./samples { small_batch }
import ./scheduler { schedule, shuffle_count }

test "a place goes to whoever got its invitation" {
  var round = Round(small_batch())
  round.advance(2000)
  round.set_lever(true)
  round.advance(20_000)
  expect places_at(round, :heart).map(place => place.story()) == [
    "The Abara household came.",
    "A stranger from Sun Terrace came instead of the Bloom household.",
  ]
  expect places_at(round, :sun)
    == [Place { household: :endo, sitter: :invited, came_by_second_post: false }]
  expect verdict(round) == "Nobody is going to mention the false mustache."
}

test "a house has a table even if none of its households came, and one that wasn't invited has none" {
  var round = Round(small_batch())
  round.advance(20_000)
  expect banquets(round).map(banquet => (banquet.house, banquet.places.size))
    == [(:heart, 2), (:sun, 1)]
  expect headline(round) == "2 of 3 households came"
}

test "the verdict goes by who got the invitations" {
  expect verdict_after([2000, 4250]) == "Not an empty chair, and not a dry eye."
  expect verdict_after([2000, 3500, 7000, 8500]) == "Asked if anyone objected, a goose did."
  expect verdict_after([0]) == "The couple are meeting a lot of new people."
}

fn verdict_after(flips: [Int]) -> Text {
  var round = Round(small_batch())
  for flip in flips {
    round.advance(flip)
    round.set_lever(not round.is_held)
  }

  round.advance(20_000)
  verdict(round)
}

// The last envelope meets the same lever at every gate, which takes it round a loop to an animal.
test "one animal among the guests gets a line of its own" {
  (is_held, line) = each(
    (false, "Asked if anyone objected, a goose did."),
    (true, "Quite a day, until a goat found the cake."),
  )
  var round = Round(schedule(:elopement, 0))
  round.play_perfectly(round.envelopes[11].due - 1)
  round.set_lever(is_held)
  round.advance(round.now + 30_000)
  expect verdict(round) == line
}

// README.md's first batch, which has to hold whichever shuffle the reader gets.
test "any Elopement seats everyone in about 40 seconds by the hints, or only geese within a minute" {
  set_time_limit(120s)
  for shuffle in 0..shuffle_count {
    var guided = Round(schedule(:elopement, shuffle)), left_alone = copy guided
    while guided.now < 43_000 {
      if upcoming(guided).first() is some(hint) { guided.set_lever(hint.cue.is_held) }
      guided.advance(guided.now + 200)
    }

    expect headline(guided) == "12 of 12 households came" and may_move_on(guided, :elopement)
    left_alone.advance(58_000)
    expect headline(left_alone) == "0 of 12 households came"
      and left_alone.post_in(:goose).size == 12
  }
}
