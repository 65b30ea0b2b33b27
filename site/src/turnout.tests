import ./samples { small_batch }

test "a place goes to whoever got its invitation" {
  var round = Round(small_batch())
  round.advance(2000)
  round.set_lever(true)
  round.advance(20_000)
  expect places_at(round, :heart).map(place => place.story()) == [
    "The Abara household came.",
    "A stranger from Sun Terrace came instead of the Bloom household.",
  ]
  expect places_at(round, :sun) == [Place { household: :endo, sitter: :invited }]
  expect verdict(round) == "Nobody is going to mention the false mustache."
}
