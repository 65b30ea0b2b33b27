// A cue says where the lever has to be at one instant. A batch's cues make up its perfect run.
import ./envelope { Envelope }
import ./tangle { Tangle }

pub data Cue { at: Int, is_held: Bool }

pub fn Cue.delayed(self, ms: Int) -> Cue { Cue { ..self, at: @at + ms } }

// Two cues clash if they need a flip between them, and leave less than `flip_ms` to make it.
pub fn Cue.clashes_with(self, other: Cue, flip_ms: Int) -> Bool {
  claim result == (@is_held != other.is_held and -flip_ms < @at - other.at < flip_ms)

  @is_held != other.is_held and (@at - other.at).abs() < flip_ms
}

// Where the cues put the lever for the envelope's next stop, or none if they leave a gate to
// chance. They can't lead it round a loop, since its wait there depends on the other envelopes.
spec fn cued_lever(envelope: Envelope, tangle: Tangle, cues: [Cue]) -> Bool? {
  require envelope.is_in(tangle)

  if tangle.stops[envelope.chute.to] is :spring(_) { return none }
  if tangle.stops[envelope.chute.to] is :mailbox(_) { return false }
  if cues.has(Cue { at: envelope.due, is_held: true }) { return true }
  if cues.has(Cue { at: envelope.due, is_held: false }) { return false }
  none
}

fn find_lever(envelope: Envelope, tangle: Tangle, cues: [Cue]) -> Bool? {
  proved require envelope.is_in(tangle)
  claim result == cued_lever(envelope, tangle, cues)

  match tangle.stops[envelope.chute.to] {
    :gate(_) => [true, false].first_where(is_held => cues.has(Cue { at: envelope.due, is_held }))
    :spring(_) => none
    :mailbox(_) => false
  }
}

// The envelope has a cue at each gate that's ahead of it, and they lead it straight to its own
// mailbox. The hints don't look at the cues, and use `is_bound_for_home` in routes.stet instead.
pub spec fn is_on_course(envelope: Envelope, tangle: Tangle, cues: [Cue]) -> Bool {
  require envelope.is_in(tangle)
  decreases envelope.stops_left(tangle)

  if envelope.landed_in is some(mailbox) { return mailbox == envelope.invitation.household.home }
  is_held = cued_lever(envelope, tangle, cues) else return false
  is_on_course(envelope.past_stop(tangle, is_held), tangle, cues)
}

pub fn leads_home(start: Envelope, tangle: Tangle, cues: [Cue]) -> Bool {
  proved require start.is_in(tangle)
  claim result == is_on_course(start, tangle, cues)

  var envelope = start
  while envelope.landed_in is none {
    invariant is_on_course(envelope, tangle, cues) == is_on_course(start, tangle, cues)

    is_held = find_lever(envelope, tangle, cues) else return false
    envelope = envelope.past_stop(tangle, is_held)
  }

  envelope.is_delivered()
}

// Those of the cues that the envelope follows from gate to gate, for as long as there's one at
// each.
pub spec fn followed_cues(envelope: Envelope, tangle: Tangle, cues: [Cue]) -> [Cue] {
  require envelope.is_in(tangle)
  claim every cue in result {
    cues.has(cue)
      and envelope.due <= cue.at <= envelope.invitation.deadline(tangle) + envelope.wait()
  }

  decreases envelope.stops_left(tangle)

  if tangle.stops[envelope.chute.to] is not :gate(_) { return [] }
  is_held = cued_lever(envelope, tangle, cues) else return []
  [Cue { at: envelope.due, is_held }]
    + followed_cues(envelope.past_stop(tangle, is_held), tangle, cues)
}

pub fn find_followed_cues(start: Envelope, tangle: Tangle, cues: [Cue]) -> List<Cue> {
  proved require start.is_in(tangle)
  claim result == followed_cues(start, tangle, cues)
  claim terminates

  var envelope = start, ahead = List<Cue>()
  while tangle.stops[envelope.chute.to] is :gate(_) {
    invariant ahead + followed_cues(envelope, tangle, cues) == followed_cues(start, tangle, cues)
    decreases envelope.stops_left(tangle)

    is_held = find_lever(envelope, tangle, cues) else break
    ahead.push(Cue { at: envelope.due, is_held })
    envelope = envelope.past_stop(tangle, is_held)
  }

  ahead
}

// An envelope that's where another was, but `delay` later, gets home on the other's cues if they're
// put off by as much. No further cue can spoil that, unless it contradicts one of them.
pub proof fn goes_the_same_way(
  ahead: Envelope,
  behind: Envelope,
  delay: Int,
  tangle: Tangle,
  cues: [Cue],
  later_cues: [Cue],
) {
  require ahead.is_in(tangle) and behind.is_in(tangle) and is_on_course(ahead, tangle, cues)
  require behind.invitation == ahead.invitation and behind.landed_in == ahead.landed_in
  require behind.chute.to == ahead.chute.to and behind.due == ahead.due + delay
  require every cue in followed_cues(ahead, tangle, cues) {
    any other in later_cues { other.at == cue.at + delay and other.is_held == cue.is_held }
  }

  require every one in later_cues {
    every other in later_cues { one.at != other.at or one.is_held == other.is_held }
  }

  claim is_on_course(behind, tangle, later_cues)
  decreases ahead.stops_left(tangle)

  if ahead.landed_in is none and cued_lever(ahead, tangle, cues) is some(is_held) {
    goes_the_same_way(
      ahead.past_stop(tangle, is_held),
      behind.past_stop(tangle, is_held),
      delay,
      tangle,
      cues,
      later_cues,
    )
  }
}

// A lever that stays put from just after `from` to `until` meets all the cues in that time.
pub spec fn meets_cues(cues: [Cue], is_held: Bool, from: Int, until: Int) -> Bool {
  every cue in cues {
    if from < cue.at <= until { cue.is_held == is_held }
  }
}
