// One envelope's fall through a batch's tangle, as the proofs describe it. The other envelopes
// affect it only by way of `wait`, which is the time that it spends in a tray if it's thrown up.
import ./batch { Batch }
import ./cues { Cue, is_on_course, meets_cues }
import ./envelope { Envelope, Turn, Wait }
import ./express
import ./tangle { Gate }

// The envelope just after it reaches the end of its chute, whether or not it's thrown up there.
pub spec fn past_any_stop(envelope: Envelope, batch: Batch, is_held: Bool, wait: Wait) -> Envelope {
  require envelope.is_in(batch.tangle) and envelope.landed_in is none
  claim result.is_in(batch.tangle) and result.invitation == envelope.invitation
  claim 0 <= result.stops_left(batch.tangle) < envelope.stops_left(batch.tangle)

  // Only a spring uses up the second chance. Nothing gives it back, or changes the turn.
  claim if batch.tangle.stops[envelope.chute.to] is :spring(spring) and envelope.turn is none {
    result.chute == express.way_up(spring, envelope.due, batch)
      and result.turn == Turn { at: result.due, wait }
  } else {
    result.turn == envelope.turn
  }

  spring =
    envelope.spring_to_throw_it(batch.tangle) else return envelope.past_stop(batch.tangle, is_held)
  envelope.thrown_up(batch.tangle, express.way_up(spring, envelope.due, batch), wait)
}

// The envelope at the time `until`, if the lever stays as it is. It passes each stop when it's due,
// and none before.
pub spec fn after_falling(
  envelope: Envelope,
  batch: Batch,
  is_held: Bool,
  wait: Wait,
  until: Int,
) -> Envelope {
  require envelope.is_in(batch.tangle)
  claim result.is_in(batch.tangle) and result.invitation == envelope.invitation
  claim if envelope.landed_in is none { (result.landed_in is none) == (result.due > until) }
  claim if envelope.landed_in is not none { result == envelope }
  claim if envelope.turn is not none { result.turn == envelope.turn }
  decreases envelope.stops_left(batch.tangle)

  if envelope.landed_in is not none or envelope.due > until { return envelope }
  after_falling(past_any_stop(envelope, batch, is_held, wait), batch, is_held, wait, until)
}

// No envelope is misdirected by where the lever was a millisecond before it arrived, or by where it
// is a millisecond after.
pub proof fn only_the_instant_of_arrival_counts(
  envelope: Envelope,
  batch: Batch,
  gate: Gate,
  held_before: Bool,
  held_on_arrival: Bool,
  held_after: Bool,
  wait: Wait,
  later: Int,
) {
  require envelope.is_in(batch.tangle) and envelope.landed_in is none
  require batch.tangle.stops[envelope.chute.to] == :gate(gate)

  spec taken = if held_on_arrival != gate.is_reversed { gate.right } else { gate.left }
  spec nearing = after_falling(envelope, batch, held_before, wait, envelope.due - 1)
  spec arrived = after_falling(nearing, batch, held_on_arrival, wait, envelope.due)
  spec beyond = after_falling(arrived, batch, held_after, wait, later)
  claim nearing == envelope
  claim arrived.chute == taken and arrived.due == envelope.due + taken.ms
  claim if later < envelope.due + taken.ms { beyond == arrived }
}

pub proof fn stays_on_course(
  envelope: Envelope,
  batch: Batch,
  cues: [Cue],
  is_held: Bool,
  wait: Wait,
  from: Int,
  until: Int,
) {
  require envelope.is_in(batch.tangle) and is_on_course(envelope, batch.tangle, cues)
  require envelope.landed_in is not none or envelope.due > from
  require meets_cues(cues, is_held, from, until)
  claim is_on_course(after_falling(envelope, batch, is_held, wait, until), batch.tangle, cues)
  decreases envelope.stops_left(batch.tangle)

  if envelope.landed_in is none and envelope.due <= until {
    spec next = envelope.past_stop(batch.tangle, is_held)
    stays_on_course(next, batch, cues, is_held, wait, from, until)
  }
}
