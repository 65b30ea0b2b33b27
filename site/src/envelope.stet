// How one envelope moves through the tangle.
import ./guests { Household, Mailbox }
import ./tangle { Chute, Gate, Spring, Tangle, express_ms, longest_chute }

pub data Invitation { household: Household, posted_at: i32 }

// The time that an envelope spends in a tray. The type only keeps sums of times from overflowing.
pub type Wait = u32

// When the express service opens. This type, too, only keeps times within bounds.
pub type Opening = u32

// A looped envelope is back at the first gate at this time, having waited this long on the way.
pub data Turn { at: Int, wait: Wait }

// An envelope reaches the end of its chute at the time `due`. Once it has landed, that's when it
// did.
pub data Envelope {
  invitation: Invitation,
  chute: Chute,
  due: Int,
  turn: Turn? = none,
  landed_in: Mailbox? = none,
}

pub fn Envelope.new(invitation: Invitation, tangle: Tangle) -> Envelope {
  claim result.is_in(tangle) and result.invitation == invitation
  claim result.chute == tangle.feed and result.due - invitation.posted_at == tangle.feed.ms
  claim result.turn is none and result.landed_in is none

  Envelope { invitation, chute: tangle.feed, due: invitation.posted_at + tangle.feed.ms }
}

pub fn Envelope.home(self) -> Mailbox { @invitation.household.home }

pub fn Envelope.is_delivered(self) -> Bool { @landed_in == @home() }

pub fn Envelope.has_looped(self) -> Bool { @turn is not none }

// A spring has thrown it up, and it's not yet back at the first gate.
pub fn Envelope.is_in_loop(self) -> Bool { @landed_in is none and @turn?.at == @due }

pub fn Envelope.is_rescued(self) -> Bool { @is_delivered() and @has_looped() }

pub fn Envelope.wait(self) -> Wait {
  if @turn is some(turn) { turn.wait } else { 0 }
}

pub fn Envelope.is_in_flight(self, now: Int) -> Bool {
  @invitation.posted_at <= now and @landed_in is none
}

// The envelope is somewhere in this tangle, and will land neither too early nor too late.
pub spec fn Envelope.is_in(self, tangle: Tangle) -> Bool {
  0 <= @chute.to < tangle.stops.size
    and @due + @stops_left(tangle) * longest_chute <= @invitation.deadline(tangle) + @wait()
    and @due + tangle.least_fall(@chute.to) >= @invitation.earliest_landing(tangle)
    and (@landed_in is none or tangle.stops[@chute.to] is :mailbox(_))
    and @invitation.posted_at + tangle.feed.ms <= @due
    and (if @turn is some(turn) {
      @invitation.posted_at <= turn.at <= @due and (turn.at < @due or @chute.to == tangle.feed.to)
    })
}

pub spec fn Invitation.earliest_landing(self, tangle: Tangle) -> Int {
  @posted_at + tangle.feed.ms + tangle.least_fall(tangle.feed.to)
}

// This allows for passing every stop twice, but not for a wait. It's generous, and only there to
// show that all land.
pub spec fn Invitation.deadline(self, tangle: Tangle) -> Int {
  @posted_at + (2 * tangle.stops.size + 1) * longest_chute
}

// No envelope passes more stops than this on the rest of its way.
pub spec fn Envelope.stops_left(self, tangle: Tangle) -> Int {
  if @landed_in is not none { return 0 }
  tangle.stops.size - @chute.to + (if @has_looped() { 0 } else { tangle.stops.size })
}

// The loop as the envelope would take it, if this spring threw it up. An express follows the same
// line in less time.
pub fn Envelope.way_up(self, spring: Spring, express_from: Opening?) -> Chute {
  claim if express_from is some(opens) and opens <= @due {
    result.ms == 3000 and result.id == spring.up.id and result.to == spring.up.to
  } else {
    result == spring.up
  }

  is_express = express_from is some(opens) and @due >= opens
  if is_express { Chute { ..spring.up, ms: express_ms } } else { spring.up }
}

// The envelope just after it reaches the end of its chute, with the lever as it is at that instant.
// If a spring throws it up, it's to spend `wait` in the tray, and goes by express if that's open.
pub fn Envelope.past_stop(
  self,
  tangle: Tangle,
  is_held: Bool,
  wait: Wait = 0,
  express_from: Opening? = none,
) -> Envelope {
  proved require @is_in(tangle) and @landed_in is none
  claim result.is_in(tangle) and result.invitation == @invitation
  claim 0 <= result.stops_left(tangle) < @stops_left(tangle)

  // It spends exactly a chute's time in that chute, and none at a stop, apart from that one wait.
  spec is_thrown = @turn is none and tangle.stops[@chute.to] is :spring(_)
  claim result.due - @due
    == (if result.landed_in is none { result.chute.ms } else { 0 })
      + (if is_thrown { wait } else { 0 })

  // Only a spring uses up the second chance. Nothing gives it back, or changes the turn.
  claim result.turn == (if is_thrown { some(Turn { at: result.due, wait }) } else { @turn })
  claim match tangle.stops[@chute.to] {
    :gate(gate) => result.landed_in is none
      and result.chute == (if gate.side(is_held) == :left { gate.left } else { gate.right })
    :spring(spring) => result.landed_in is none
      and result.chute == (if is_thrown { @way_up(spring, express_from) } else { spring.down })
    :mailbox(mailbox) => result.landed_in == mailbox and result.chute == @chute
  }

  match tangle.stops[@chute.to] {
    :gate(gate) => @entering(gate.open_chute(is_held))
    :spring(spring) if @has_looped() => @entering(spring.down)
    :spring(spring) => {
      chute = @way_up(spring, express_from)
      turn = Turn { at: @due + chute.ms + wait, wait }
      Envelope { ..self, chute, due: turn.at, turn }
    }
    :mailbox(mailbox) => Envelope { ..self, landed_in: mailbox }
  }
}

fn Envelope.entering(self, chute: Chute) -> Envelope {
  Envelope { ..self, chute, due: @due + chute.ms }
}

// The envelope at the time `until`, if the lever stays as it is. It passes each stop when it's due,
// and none before.
pub spec fn after_falling(
  envelope: Envelope,
  tangle: Tangle,
  is_held: Bool,
  wait: Wait,
  express_from: Opening,
  until: Int,
) -> Envelope {
  require envelope.is_in(tangle)
  claim result.is_in(tangle) and result.invitation == envelope.invitation
  claim if envelope.landed_in is none { (result.landed_in is none) == (result.due > until) }
  claim if envelope.landed_in is not none { result == envelope }
  claim if envelope.turn is not none { result.turn == envelope.turn }
  decreases envelope.stops_left(tangle)

  if envelope.landed_in is not none or envelope.due > until { return envelope }
  next = envelope.past_stop(tangle, is_held, wait: wait, express_from: express_from)
  after_falling(next, tangle, is_held, wait, express_from, until)
}

// No envelope is misdirected by where the lever was a millisecond before it arrived, or by where it
// is a millisecond after.
pub proof fn only_the_instant_of_arrival_counts(
  envelope: Envelope,
  tangle: Tangle,
  gate: Gate,
  held_before: Bool,
  held_on_arrival: Bool,
  held_after: Bool,
  wait: Wait,
  express_from: Opening,
  later: Int,
) {
  require envelope.is_in(tangle) and envelope.landed_in is none
  require tangle.stops[envelope.chute.to] == :gate(gate)

  spec taken = if held_on_arrival != gate.is_reversed { gate.right } else { gate.left }
  spec nearing = after_falling(envelope, tangle, held_before, wait, express_from, envelope.due - 1)
  spec arrived = after_falling(nearing, tangle, held_on_arrival, wait, express_from, envelope.due)
  spec beyond = after_falling(arrived, tangle, held_after, wait, express_from, later)
  claim nearing == envelope
  claim arrived.chute == taken and arrived.due == envelope.due + taken.ms
  claim if later < envelope.due + taken.ms { beyond == arrived }
}
