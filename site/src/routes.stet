// Finding the way through a tangle.
import ./envelope { Envelope }
import ./guests { Mailbox }
import ./tangle { Tangle }

// The mailboxes that a stop leads to without a loop, from its leftmost branch to its rightmost.
pub fn mailboxes_below(tangle: Tangle, stop: Int) -> List<Mailbox> {
  match tangle.stops[stop] {
    :gate(gate) => mailboxes_below(tangle, gate.left.to) + mailboxes_below(tangle, gate.right.to)
    :spring(spring) => mailboxes_below(tangle, spring.down.to)
    :mailbox(mailbox) => [mailbox]
  }
}

pub fn houses_below(tangle: Tangle, stop: Int) -> List<Mailbox> {
  mailboxes_below(tangle, stop).filter(mailbox => mailbox.is_house())
}

pub fn houses(tangle: Tangle) -> List<Mailbox> {
  houses_below(tangle, tangle.feed.to).sorted_by(house => Int(house))
}

// Whether the lever should be held when this envelope reaches its next stop. One that has gone
// astray wants a loop. It's none if the lever can't help.
pub fn wants_held(envelope: Envelope, tangle: Tangle) -> Bool? {
  :gate(gate) = tangle.stops[envelope.chute.to] else return none
  when_held = mailboxes_below(tangle, gate.open_chute(true).to)
  when_released = mailboxes_below(tangle, gate.open_chute(false).to)
  if when_held.has(envelope.home()) { return true }
  if when_released.has(envelope.home()) { return false }
  if envelope.has_looped { return none }

  // The animals live under the springs.
  if when_held.any(mailbox => not mailbox.is_house()) { return true }
  if when_released.any(mailbox => not mailbox.is_house()) { return false }
  none
}
