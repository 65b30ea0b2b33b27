// Finding the way through a tangle.
import ./cues { Cue }
import ./envelope { Envelope }
import ./guests { Household, Mailbox }
import ./tangle { Tangle }

// An envelope reaching a gate, with what it needs there. `is_nearest` is true of its next gate.
pub data Arrival { household: Household, gate: Int, cue: Cue, is_nearest: Bool }

// The mailboxes that a stop leads to without a loop, from its leftmost branch to its rightmost.
pub fn mailboxes_below(tangle: Tangle, stop: Int) -> List<Mailbox> {
  match tangle.stops[stop] {
    :gate(gate) => mailboxes_below(tangle, gate.left.to) + mailboxes_below(tangle, gate.right.to)
    :spring(spring) => mailboxes_below(tangle, spring.down.to)
    :mailbox(mailbox) => [mailbox]
  }
}

pub fn houses_below(tangle: Tangle, stop: Int) -> List<Mailbox> {
  mailboxes_below(tangle, stop).filter(mailbox => mailbox.is_house())
}

pub fn houses(tangle: Tangle) -> List<Mailbox> {
  houses_below(tangle, tangle.feed.to).sorted_by(house => Int(house))
}

pub fn is_bound_for_home(envelope: Envelope, tangle: Tangle) -> Bool {
  mailboxes_below(tangle, envelope.chute.to).has(envelope.home())
}

// What the envelope needed at the gate that its chute comes from, if it was on course there.
pub fn cue_behind(envelope: Envelope, tangle: Tangle) -> Cue? {
  for stop in tangle.stops {
    :gate(gate) = stop else continue
    if envelope.chute != gate.left and envelope.chute != gate.right { continue }
    is_held = try [true, false].first_where(
      held => mailboxes_below(tangle, gate.open_chute(held).to).has(envelope.home())
    )
    return Cue { at: envelope.due - envelope.chute.ms, is_held }
  }

  none
}

// Whether the lever should be held when this envelope reaches its next stop. One that has gone
// astray wants a loop. It's none if the lever can't help.
pub fn wants_held(envelope: Envelope, tangle: Tangle) -> Bool? {
  :gate(gate) = tangle.stops[envelope.chute.to] else return none
  when_held = mailboxes_below(tangle, gate.open_chute(true).to)
  when_released = mailboxes_below(tangle, gate.open_chute(false).to)
  if when_held.has(envelope.home()) { return true }
  if when_released.has(envelope.home()) { return false }
  if envelope.has_looped() { return none }

  // The animals live under the springs.
  if when_held.any(mailbox => not mailbox.is_house()) { return true }
  if when_released.any(mailbox => not mailbox.is_house()) { return false }
  none
}

// The gates ahead of an envelope that gets what it wants, as far as a mailbox or a spring.
pub fn arrivals_ahead(start: Envelope, tangle: Tangle) -> List<Arrival> {
  proved require start.is_in(tangle)

  var envelope = start, ahead = List<Arrival>()
  while wants_held(envelope, tangle) is some(is_held) {
    ahead.push(Arrival {
      household: envelope.invitation.household,
      gate: envelope.chute.to,
      cue: Cue { at: envelope.due, is_held },
      is_nearest: ahead.is_empty(),
    })

    envelope = envelope.past_stop(tangle, is_held)
  }

  ahead
}
