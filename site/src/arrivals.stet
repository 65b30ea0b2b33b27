// Which envelopes are about to reach a gate, and what they need of the lever.
import ./round { Round }
import ./routes { Arrival, arrivals_ahead }

pub const warning_ms = 1600

// A rescue that needs a quicker flip than this would only cost another envelope.
const quickest_rescue = 300

// The soonest comes first. An envelope may reach two gates before another reaches one.
pub fn upcoming(round: Round) -> List<Arrival> {
  ways = round.in_flight().map(envelope => arrivals_ahead(envelope, round.batch.tangle))
  all = ways.flatten()
  var near = List<Arrival>()
  for way in ways {
    for arrival in way {
      if arrival.cue.at - round.now > warning_ms or not is_worth_it(arrival, all, round) { break }
      near.push(arrival)
    }
  }

  near.sorted_by(arrival => arrival.cue.at)
}

// An envelope that has left the perfect run gives way to those that are still on it.
fn is_worth_it(arrival: Arrival, all: [Arrival], round: Round) -> Bool {
  planned = round.batch.cues
  planned.has(arrival.cue)
    or not all.any(
      other => planned.has(other.cue) and other.cue.clashes_with(arrival.cue, quickest_rescue)
    )
}
