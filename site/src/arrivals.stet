// Which envelopes are about to reach a gate, and what they need of the lever.
import ./cues { Cue }
import ./envelope { Envelope }
import ./round { Round }
import ./routes { Arrival, arrivals_toward, cue_behind, goal_of }
import ./tangle { Tangle }

pub const warning_ms = 1600

// The soonest comes first. An envelope may reach two gates before another reaches one.
pub fn upcoming(round: Round) -> List<Arrival> {
  tangle = round.batch.tangle
  var near = List<Arrival>()
  for envelope in round.in_flight() {
    goal = goal_of(envelope, tangle) else continue
    for arrival in arrivals_toward(goal, envelope, tangle) {
      if arrival.cue.at - round.now > warning_ms { break }
      if goal == :spring and must_give_way(arrival.cue, round) { break }
      near.push(arrival)
    }
  }

  near.sorted_by(arrival => arrival.cue.at)
}

// A stray gives way to the envelopes that are on course, whether on the perfect run or on a turn.
fn must_give_way(rescue: Cue, round: Round) -> Bool {
  needed = round.in_flight().flat_map(envelope => cues_to_protect(envelope, round.batch.tangle))
  needed.any(cue => cue.clashes_with(rescue, round.batch.flip_ms))
}

// What the envelope needs at each gate on its way home, if it still has one. The gate that it has
// just left counts too, even if it went wrong there, since the player needs time to flip after it.
// Any gate before that was over the flip time ago.
fn cues_to_protect(envelope: Envelope, tangle: Tangle) -> List<Cue> {
  proved require envelope.is_in(tangle)

  var cues = arrivals_toward(:home, envelope, tangle).map(arrival => arrival.cue)
  if cue_behind(envelope, tangle) is some(cue) { cues.push(cue) }
  cues
}
