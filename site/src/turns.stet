// When an envelope that a spring has thrown up may come back to the first gate.
import ./batch { Batch }
import ./cues { Cue, cues_ahead, way_home }
import ./envelope { Envelope, Invitation, Wait }

// As in batch.stet, the spec functions have their own sums, so that a slip in the search can't
// change the rules too.

pub spec fn are_in(envelopes: [Envelope], batch: Batch) -> Bool {
  every envelope in envelopes { envelope.is_in(batch.tangle) }
}

// The invitation's cues on the perfect run, each timed from its arrival at the first gate.
spec fn route_of(invitation: Invitation, batch: Batch) -> [Cue] {
  posted = Envelope(invitation, batch.tangle)
  way_home(posted, batch.tangle, batch.cues).map(cue => Cue { ..cue, at: cue.at - posted.due })
}

spec fn cues_of_turn(envelope: Envelope, batch: Batch) -> [Cue] {
  require envelope.is_in(batch.tangle)

  turn = envelope.turn else return []
  route_of(envelope.invitation, batch).map(step => Cue { ..step, at: turn.at + step.at })
}

// All the cues of the perfect run, and those of every turn that has been given.
pub spec fn plan_of(envelopes: [Envelope], batch: Batch) -> [Cue] {
  require are_in(envelopes, batch)

  batch.cues + envelopes.flat_map(envelope => cues_of_turn(envelope, batch))
}

// Whether this would be a fair time for the invitation to reach the first gate again.
pub spec fn is_fair(
  time: Int,
  invitation: Invitation,
  envelopes: [Envelope],
  batch: Batch,
) -> Bool {
  require are_in(envelopes, batch)

  has_room_at_first_gate = every other in envelopes {
    (time - (other.invitation.posted_at + batch.tangle.feed.ms)).abs() >= batch.flip_ms
      and (if other.turn is some(turn) { (time - turn.at).abs() >= batch.flip_ms })
  }

  has_room_at_first_gate and every step in route_of(invitation, batch) {
    every cue in plan_of(envelopes, batch) {
      cue.is_held == step.is_held or (time + step.at - cue.at).abs() >= batch.flip_ms
    }
  }
}

// The shortest wait after which it's fair, for an invitation that could be back at `soonest`.
pub fn wait_for_turn(
  invitation: Invitation,
  soonest: Int,
  envelopes: [Envelope],
  batch: Batch,
) -> Wait {
  proved require are_in(envelopes, batch)
  claim is_fair(soonest + result, invitation, envelopes, batch)
  claim every time in soonest..soonest + result { not is_fair(time, invitation, envelopes, batch) }
  claim terminates

  var turn = soonest
  for busy in busy_times(invitation, envelopes, batch).sorted() {
    if (turn - busy).abs() < batch.flip_ms { turn = busy + batch.flip_ms }
  }

  Wait(turn - soonest)
}

// Each turn that would bring the invitation level with another, either at the first gate or at a
// cue that needs the opposite.
fn busy_times(invitation: Invitation, envelopes: [Envelope], batch: Batch) -> List<Int> {
  proved require are_in(envelopes, batch)

  cues = planned_cues(envelopes, batch)
  arrivals = envelopes.map(other => other.invitation.posted_at + batch.tangle.feed.ms)
  turns = envelopes.filter_map(other => other.turn?.at)
  clashes = route(invitation, batch)
    .flat_map(step => cues.filter(cue => cue.is_held != step.is_held).map(cue => cue.at - step.at))

  arrivals + turns + clashes
}

pub fn planned_cues(envelopes: [Envelope], batch: Batch) -> List<Cue> {
  proved require are_in(envelopes, batch)
  claim result == plan_of(envelopes, batch)

  var cues = copy batch.cues
  for envelope in envelopes {
    turn = envelope.turn else continue
    cues.append(route(envelope.invitation, batch).map(step => step.delayed(turn.at)))
  }

  cues
}

fn route(invitation: Invitation, batch: Batch) -> List<Cue> {
  claim result == route_of(invitation, batch)

  posted = Envelope(invitation, batch.tangle)
  cues_ahead(posted, batch.tangle, batch.cues).map(cue => cue.delayed(-posted.due))
}
