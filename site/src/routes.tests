import ./envelope { Invitation, Turn }
import ./samples { small_tangle }

const sample = small_tangle()

expect houses(sample) == [:heart, :sun]

test "an envelope wants its own house, or else a loop if it hasn't had one" {
  posted = Envelope(Invitation { household: :abara, posted_at: 0 }, sample)
  expect wants_held(posted, sample) == false

  astray = posted.past_stop(sample, true)
  expect wants_held(astray, sample) == false
  expect wants_held(Envelope { ..astray, turn: Turn { at: 0, wait: 0 } }, sample) is none
  expect wants_held(astray.past_stop(sample, false), sample) is none
}
