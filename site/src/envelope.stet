// How one envelope moves through the tangle.
import ./guests { Household, Mailbox }
import ./tangle { Chute, Spring, Tangle, longest_chute }

pub data Invitation { household: Household, posted_at: i32 }

// The time that an envelope spends in a tray. The type only keeps sums of times from overflowing.
pub type Wait = u32

// A looped envelope is back at the first gate at this time, having waited this long on the way.
pub data Turn { at: Int, wait: Wait }

// An envelope reaches the end of its chute at the time `due`. Once it has landed, that's when it
// did.
pub data Envelope {
  invitation: Invitation,
  chute: Chute,
  due: Int,
  turn: Turn? = none,
  landed_in: Mailbox? = none,
}

pub fn Envelope.new(invitation: Invitation, tangle: Tangle) -> Envelope {
  claim result.is_in(tangle) and result.invitation == invitation
  claim result.chute == tangle.feed and result.due - invitation.posted_at == tangle.feed.ms
  claim result.turn is none and result.landed_in is none

  Envelope { invitation, chute: tangle.feed, due: invitation.posted_at + tangle.feed.ms }
}

pub fn Envelope.home(self) -> Mailbox { @invitation.household.home }

pub fn Envelope.is_delivered(self) -> Bool { @landed_in == @home() }

pub fn Envelope.has_looped(self) -> Bool { @turn is not none }

// A spring has thrown it up, and it's not yet back at the first gate.
pub fn Envelope.is_in_loop(self) -> Bool { @landed_in is none and @turn?.at == @due }

pub fn Envelope.is_rescued(self) -> Bool { @is_delivered() and @has_looped() }

pub fn Envelope.wait(self) -> Wait {
  if @turn is some(turn) { turn.wait } else { 0 }
}

pub fn Envelope.is_in_flight(self, now: Int) -> Bool {
  @invitation.posted_at <= now and @landed_in is none
}

// The envelope is somewhere in this tangle, and will land neither too early nor too late.
pub spec fn Envelope.is_in(self, tangle: Tangle) -> Bool {
  0 <= @chute.to < tangle.stops.size
    and @due + @stops_left(tangle) * longest_chute <= @invitation.deadline(tangle) + @wait()
    and @due + tangle.least_fall(@chute.to) >= @invitation.earliest_landing(tangle)
    and (@landed_in is none or tangle.stops[@chute.to] is :mailbox(_))
    and @invitation.posted_at + tangle.feed.ms <= @due
    and (if @turn is some(turn) {
      @invitation.posted_at <= turn.at <= @due and (turn.at < @due or @chute.to == tangle.feed.to)
    })
}

pub spec fn Invitation.earliest_landing(self, tangle: Tangle) -> Int {
  @posted_at + tangle.feed.ms + tangle.least_fall(tangle.feed.to)
}

// This allows for passing every stop twice, but not for a wait. It's generous, and only there to
// show that all land.
pub spec fn Invitation.deadline(self, tangle: Tangle) -> Int {
  @posted_at + (2 * tangle.stops.size + 1) * longest_chute
}

// No envelope passes more stops than this on the rest of its way.
pub spec fn Envelope.stops_left(self, tangle: Tangle) -> Int {
  if @landed_in is not none { return 0 }
  tangle.stops.size - @chute.to + (if @has_looped() { 0 } else { tangle.stops.size })
}

// The spring at the end of the envelope's chute, unless it has had its second chance.
pub fn Envelope.spring_to_throw_it(self, tangle: Tangle) -> Spring? {
  proved require @is_in(tangle)

  if tangle.stops[@chute.to] is :spring(spring) and not @has_looped() { spring } else { none }
}

// The envelope just after a spring throws it up this loop, where it's to spend `wait` in the tray.
pub fn Envelope.thrown_up(self, tangle: Tangle, way_up: Chute, wait: Wait) -> Envelope {
  proved require @is_in(tangle) and @turn is none and @landed_in is none
  proved require way_up.to == tangle.feed.to
  claim result.is_in(tangle) and result.invitation == @invitation
  claim result.chute == way_up and result.landed_in is none

  // It spends exactly the loop's time in the loop, and stops only for that one wait.
  claim result.due - @due == way_up.ms + wait and result.turn == Turn { at: result.due, wait }

  turn = Turn { at: @due + way_up.ms + wait, wait }
  Envelope { ..self, chute: way_up, due: turn.at, turn }
}

// The envelope just after it reaches the end of its chute, with the lever as it is at that instant.
// This isn't for a spring that would throw it up, since its turn depends on the other envelopes.
pub fn Envelope.past_stop(self, tangle: Tangle, is_held: Bool) -> Envelope {
  proved require @is_in(tangle) and @landed_in is none
  proved require @turn is not none or tangle.stops[@chute.to] is not :spring(_)
  claim result.is_in(tangle) and result.invitation == @invitation and result.turn == @turn
  claim 0 <= result.stops_left(tangle) < @stops_left(tangle)

  // It spends exactly a chute's time in that chute, and none at a stop.
  claim result.due - @due == (if result.landed_in is none { result.chute.ms } else { 0 })
  claim match tangle.stops[@chute.to] {
    :gate(gate) => result.landed_in is none
      and result.chute == (if gate.side(is_held) == :left { gate.left } else { gate.right })
    :spring(spring) => result.landed_in is none and result.chute == spring.down
    :mailbox(mailbox) => result.landed_in == mailbox and result.chute == @chute
  }

  match tangle.stops[@chute.to] {
    :gate(gate) => @entering(gate.open_chute(is_held))
    :spring(spring) => @entering(spring.down)
    :mailbox(mailbox) => Envelope { ..self, landed_in: mailbox }
  }
}

fn Envelope.entering(self, chute: Chute) -> Envelope {
  Envelope { ..self, chute, due: @due + chute.ms }
}
