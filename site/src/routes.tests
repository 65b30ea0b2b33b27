import ./envelope { Invitation, Turn }
import ./samples { small_tangle }

const sample = small_tangle()

expect houses(sample) == [:heart, :sun]

// The envelope's goal, and where the lever has to be at each gate on the way there.
fn wants(envelope: Envelope) -> (Goal, List<Bool>)? {
  goal = try goal_of(envelope, sample)
  (goal, arrivals_toward(goal, envelope, sample).map(arrival => arrival.cue.is_held))
}

test "an envelope wants its own house, or else a loop if it hasn't had one" {
  posted = Envelope(Invitation { household: :abara, posted_at: 0 }, sample)
  expect wants(posted) == (:home, [false])

  astray = posted.past_stop(sample, true)
  expect wants(astray) == (:spring, [false]) and arrivals_toward(:home, astray, sample) == []
  expect wants(Envelope { ..astray, turn: Turn { at: 0, wait: 0 } }) is none
  expect wants(astray.past_stop(sample, false)) == (:spring, [])
}
