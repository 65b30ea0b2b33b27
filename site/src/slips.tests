// The one way in which tests make slips, and what they ask of a round afterward. A slip has the
// lever wrong at one gate, and is given as the time at which the envelope gets there.
import ./batch { Batch }
import ./cues { Cue }
import ./envelope { Envelope }
import ./guests { Household, Mailbox }
import ./round { Round }
import ./routes { arrivals_toward, goal_of }
import ./tangle { Tangle }

// Every batch is over by then.
const the_end = 120_000

// Where a player has the lever at each gate up to `until`. It's right, except at the slips.
pub fn lever_moves(take batch: Batch, slips: [Int], until: Int) -> List<Cue> {
  var round = Round(batch), moves = List<Cue>()
  while next_due(round) is some(due) and due <= until {
    arriving = round.envelopes.filter(one => one.due == due)
    if arriving.filter_map(one => next_need(one, round.batch.tangle)).first() is some(need) {
      round.set_lever(need.is_held != slips.has(due))
      moves.push(Cue { at: due, is_held: round.is_held })
    }

    round.advance(due)
  }

  if not slips.all(slip => moves.any(move => move.at == slip)) { panic("a slip is at no gate") }
  moves
}

fn next_need(envelope: Envelope, tangle: Tangle) -> Cue? {
  arrivals_toward(try goal_of(envelope, tangle), envelope, tangle).first()?.cue
}

pub fn played(take batch: Batch, slips: [Int], until: Int = the_end) -> Round {
  var round = Round(batch)
  for move in lever_moves(batch, slips, until) {
    round.set_lever(move.is_held)
    round.advance(move.at)
  }

  round.advance(until)
  round
}

// When the next envelope reaches a stop.
pub fn next_due(round: Round) -> Int? { round.in_flight().map(envelope => envelope.due).min() }

pub fn envelope_for(round: Round, household: Household) -> Envelope {
  round.envelopes.first_where(one => one.invitation.household == household) else panic("uninvited")
}

// The earliest turn comes first.
pub fn turns_given(round: Round) -> List<(Household, Int)> {
  round.envelopes
    .filter_map(one => one.turn.map(turn => (one.invitation.household, turn.at)))
    .sorted_by(given => given.1)
}

// Where the household's envelope landed, and when.
pub fn landing(round: Round, household: Household) -> (Mailbox?, Int) {
  envelope = envelope_for(round, household)
  (envelope.landed_in, envelope.due)
}

pub fn last_landing(round: Round) -> Int? { round.envelopes.map(one => one.due).max() }
