// Finding the way through a tangle, by looking at what lies below each gate.
import ./cues { Cue }
import ./envelope { Envelope }
import ./guests { Household, Mailbox }
import ./tangle { Gate, Tangle }

// Where an envelope is steered: to its own house, or to a spring for a second chance.
pub type Goal = home | spring

// An envelope reaching a gate, with what it needs there. `is_nearest` is true of its next gate.
pub data Arrival { household: Household, gate: Int, cue: Cue, is_nearest: Bool }

// The houses that a stop leads to without a loop, from its leftmost branch to its rightmost.
pub fn houses_below(tangle: Tangle, stop: Int) -> List<Mailbox> {
  match tangle.stops[stop] {
    :gate(gate) => houses_below(tangle, gate.left.to) + houses_below(tangle, gate.right.to)
    :mailbox(mailbox) if mailbox.is_house() => [mailbox]
    else => []
  }
}

pub fn houses(tangle: Tangle) -> List<Mailbox> {
  houses_below(tangle, tangle.feed.to).sorted_by(house => Int(house))
}

// Whether an envelope for this house can get from the stop to the goal without a loop.
fn leads_to(goal: Goal, home: Mailbox, stop: Int, tangle: Tangle) -> Bool {
  match tangle.stops[stop] {
    :gate(gate) =>
      leads_to(goal, home, gate.left.to, tangle) or leads_to(goal, home, gate.right.to, tangle)
    :spring(_) => goal == :spring
    :mailbox(mailbox) => goal == :home and mailbox == home
  }
}

// Whether the lever should be held at this gate. It's none if neither side leads to the goal.
fn lever_toward(goal: Goal, home: Mailbox, gate: Gate, tangle: Tangle) -> Bool? {
  [true, false].first_where(is_held => leads_to(goal, home, gate.open_chute(is_held).to, tangle))
}

// The lever can still take the envelope straight home. This is the hints' quick way to tell that
// it's on course. The proofs use `is_on_course` in cues.stet, which follows a round's plan instead.
// The two agree because each house has just one way to it, and arrivals.tests checks that they do.
pub fn is_bound_for_home(envelope: Envelope, tangle: Tangle) -> Bool {
  leads_to(:home, envelope.home(), envelope.chute.to, tangle)
}

// A stray makes for a spring, unless it has had its second chance.
pub fn goal_of(envelope: Envelope, tangle: Tangle) -> Goal? {
  if is_bound_for_home(envelope, tangle) { return :home }
  if envelope.has_looped() { none } else { :spring }
}

// The gates between an envelope and the goal. There are none if it can't get there.
pub fn arrivals_toward(goal: Goal, start: Envelope, tangle: Tangle) -> List<Arrival> {
  proved require start.is_in(tangle)

  var envelope = start, ahead = List<Arrival>()
  while tangle.stops[envelope.chute.to] is :gate(gate) {
    is_held = lever_toward(goal, envelope.home(), gate, tangle) else break
    ahead.push(Arrival {
      household: envelope.invitation.household,
      gate: envelope.chute.to,
      cue: Cue { at: envelope.due, is_held },
      is_nearest: ahead.is_empty(),
    })

    envelope = envelope.past_stop(tangle, is_held)
  }

  ahead
}

// What the envelope needed at the gate that its chute comes from, if it was on course there.
pub fn cue_behind(envelope: Envelope, tangle: Tangle) -> Cue? {
  for stop in tangle.stops {
    :gate(gate) = stop else continue
    if envelope.chute != gate.left and envelope.chute != gate.right { continue }
    is_held = try lever_toward(:home, envelope.home(), gate, tangle)
    return Cue { at: envelope.due - envelope.chute.ms, is_held }
  }

  none
}
