import ./samples { small_batch }

test "a place goes to whoever got its invitation" {
  var round = Round(small_batch())
  round.advance(2000)
  round.set_lever(true)
  round.advance(20_000)
  expect places_at(round, :heart).map(place => place.story()) == [
    "The Abara household came.",
    "A stranger from Sun Terrace came instead of the Bloom household.",
  ]
  expect places_at(round, :sun) == [Place { household: :endo, sitter: :invited }]
  expect verdict(round) == "Nobody is going to mention the false mustache."
}

test "a house has a table even if none of its households came, and one that wasn't invited has none" {
  var round = Round(small_batch())
  round.advance(20_000)
  expect banquets(round).map(banquet => (banquet.house, banquet.places.size))
    == [(:heart, 2), (:sun, 1)]
  expect headline(round) == "2 of 3 households came"
}
