// Which envelopes are about to reach a gate, and what they need of the lever.
import ./cues { Cue }
import ./guests { Household }
import ./round { Round }
import ./routes

pub const warning_ms = 1600

// A rescue that needs a quicker flip than this would only cost another envelope.
const quickest_rescue = 300

pub data Arrival { key household: Household, gate: Int, cue: Cue }

// The soonest comes first.
pub fn upcoming(round: Round) -> List<Arrival> {
  all = next_arrivals(round)
  all
    .filter(
      arrival => arrival.cue.at - round.now <= warning_ms and is_worth_it(arrival, all, round)
    )
    .sorted_by(arrival => arrival.cue.at)
}

fn next_arrivals(round: Round) -> List<Arrival> {
  round.in_flight().filter_map(envelope => {
    cue = Cue { at: envelope.due, is_held: try routes.wants_held(envelope, round.batch.tangle) }
    some(Arrival { household: envelope.invitation.household, gate: envelope.chute.to, cue })
  })
}

// An envelope that has left the perfect run gives way to those that are still on it.
fn is_worth_it(arrival: Arrival, all: [Arrival], round: Round) -> Bool {
  planned = round.batch.cues
  planned.has(arrival.cue)
    or not all.any(
      other => planned.has(other.cue) and other.cue.clashes_with(arrival.cue, quickest_rescue)
    )
}
