// Which envelopes are about to reach a gate, and what they need of the lever.
import ./cues { Cue }
import ./round { Round }
import ./routes { Arrival, arrivals_ahead }

pub const warning_ms = 1600

// Steering a stray to a spring with a quicker flip than this would only cost another envelope.
const quickest_rescue = 300

// The soonest comes first. An envelope may reach two gates before another reaches one.
pub fn upcoming(round: Round) -> List<Arrival> {
  ways = round.in_flight().map(envelope => arrivals_ahead(envelope, round.batch.tangle))
  all = ways.flatten()
  planned = round.cues()
  var near = List<Arrival>()
  for way in ways {
    for arrival in way {
      if arrival.cue.at - round.now > warning_ms or not is_worth_it(arrival, all, planned) { break }
      near.push(arrival)
    }
  }

  near.sorted_by(arrival => arrival.cue.at)
}

// A stray gives way to the envelopes that are on course, whether on the perfect run or on a turn.
fn is_worth_it(arrival: Arrival, all: [Arrival], planned: [Cue]) -> Bool {
  planned.has(arrival.cue)
    or not all.any(
      other => planned.has(other.cue) and other.cue.clashes_with(arrival.cue, quickest_rescue)
    )
}
