// How all the envelopes move together. A turn depends on those before it, so they pass their stops
// in the order of time.
import ./batch { Batch, leaves_time_to_flip }
import ./cues { Cue, goes_the_same_way, is_on_course, meets_cues }
import ./envelope { Envelope, Wait }
import ./express
import ./falling { after_falling, past_any_stop, stays_on_course }
import ./tangle { Spring }
import ./turns { are_in, first_fair_wait, is_fair, plan_grows_fairly, plan_of, wait_for_turn }

// Which envelope is the next to reach a stop.
fn first_due(envelopes: [Envelope]) -> Int? {
  claim terminates
  claim (result is none) == every envelope in envelopes { envelope.landed_in is not none }

  // Of two that are level, it's the one that was posted first.
  claim if result is some(first) {
    0 <= first < envelopes.size
      and envelopes[first].landed_in is none
      and every index, other in envelopes {
        other.landed_in is not none
          or envelopes[first].due < other.due
          or (envelopes[first].due == other.due and first <= index)
      }
  }

  var first: Int? = none
  for index, envelope in envelopes {
    if envelope.landed_in is not none { continue }
    if first is some(best) and envelopes[best].due <= envelope.due { continue }
    first = index
  }

  first
}

// When the envelope would be back at the first gate from this spring, if it had no wait.
spec fn soonest_back(envelope: Envelope, spring: Spring, batch: Batch) -> Int {
  envelope.due + (if envelope.due < express.opens_at(batch) { spring.up.ms } else { 3000 })
}

// An envelope waits only after its first spring, and then until its first fair moment.
spec fn wait_due(envelope: Envelope, envelopes: [Envelope], batch: Batch) -> Wait {
  require envelope.is_in(batch.tangle) and are_in(envelopes, batch)

  if batch.tangle.stops[envelope.chute.to] is :spring(spring) and envelope.turn is none {
    soonest = soonest_back(envelope, spring, batch)
    return first_fair_wait(0, envelope.invitation, soonest, envelopes, batch)
  }

  0
}

// Takes one of the envelopes past its stop, and gives it a turn if a spring throws it up.
fn pass_stop(envelope: Envelope, envelopes: [Envelope], batch: Batch, is_held: Bool) -> Envelope {
  proved require envelope.is_in(batch.tangle) and envelope.landed_in is none
  proved require are_in(envelopes, batch)
  claim result == past_any_stop(envelope, batch, is_held, wait_due(envelope, envelopes, batch))
  claim if batch.tangle.stops[envelope.chute.to] is :spring(_) and envelope.turn is none {
    result.turn is some(turn) and is_fair(turn.at, envelope.invitation, envelopes, batch)
  }

  spring =
    envelope.spring_to_throw_it(batch.tangle) else return envelope.past_stop(batch.tangle, is_held)
  way_up = express.way_up(spring, envelope.due, batch)
  wait = wait_for_turn(envelope.invitation, envelope.due + way_up.ms, envelopes, batch)
  envelope.thrown_up(batch.tangle, way_up, wait)
}

spec fn stops_left(envelopes: [Envelope], batch: Batch) -> Int {
  envelopes.sum(envelope => max(envelope.stops_left(batch.tangle), 0))
}

// The envelopes just after this one has passed its stop.
spec fn after_stop(index: Int, envelopes: [Envelope], batch: Batch, is_held: Bool) -> [Envelope] {
  require are_in(envelopes, batch)
    and 0 <= index < envelopes.size
    and envelopes[index].landed_in is none
  claim result.size == envelopes.size and are_in(result, batch)
  claim 0 <= stops_left(result, batch) < stops_left(envelopes, batch)

  // A turn comes when the loop ends, by express or not, unless that moment is unfair.
  spec was = envelopes[index]
  claim if batch.tangle.stops[was.chute.to] is :spring(spring) and was.turn is none {
    result[index].turn is some(turn)
      and turn.at >= soonest_back(was, spring, batch)
      and every time in soonest_back(was, spring, batch)..turn.at {
        not is_fair(time, was.invitation, envelopes, batch)
      }
  }

  wait = wait_due(envelopes[index], envelopes, batch)
  envelopes[..index]
    + [past_any_stop(envelopes[index], batch, is_held, wait)]
    + envelopes[index + 1..]
}

// The envelopes at the time `until`, if the lever stays as it is.
pub spec fn after_running(
  envelopes: [Envelope],
  batch: Batch,
  is_held: Bool,
  until: Int,
) -> [Envelope] {
  require are_in(envelopes, batch) and envelopes.size == batch.invitations.size
  claim result.size == envelopes.size and are_in(result, batch)

  // The others affect an envelope only by way of its wait.
  claim every index in 0..envelopes.size {
    result[index] == after_falling(envelopes[index], batch, is_held, result[index].wait(), until)
  }

  decreases stops_left(envelopes, batch)

  first = first_due(envelopes) else return envelopes
  if envelopes[first].due > until { return envelopes }
  after_running(after_stop(first, envelopes, batch, is_held), batch, is_held, until)
}

// A round calls this for each frame and each flip.
pub fn run(start: [Envelope], batch: Batch, is_held: Bool, until: Int) -> List<Envelope> {
  proved require are_in(start, batch) and start.size == batch.invitations.size
  proved require leaves_time_to_flip(plan_of(start, batch), batch.flip_ms)
  claim result == after_running(start, batch, is_held, until)
  claim leaves_time_to_flip(plan_of(result, batch), batch.flip_ms)
  claim every cue in plan_of(start, batch) { plan_of(result, batch).has(cue) }
  claim terminates

  var envelopes: List<Envelope> = start
  while first_due(envelopes) is some(index) and envelopes[index].due <= until {
    // Each stop follows the spec, leaves time for every flip, and takes no cue out of the plan.
    invariant are_in(envelopes, batch) and envelopes.size == start.size
    invariant after_running(envelopes, batch, is_held, until)
      == after_running(start, batch, is_held, until)
    invariant leaves_time_to_flip(plan_of(envelopes, batch), batch.flip_ms)
    invariant every cue in plan_of(start, batch) { plan_of(envelopes, batch).has(cue) }
    decreases stops_left(envelopes, batch)

    spec before = envelopes
    envelopes[index] = pass_stop(envelopes[index], envelopes, batch, is_held)
    prove envelopes == after_stop(index, before, batch, is_held)
    proof plan_grows_fairly(before, envelopes, index, batch)
  }

  envelopes
}

// Cutting time into frames changes no turn and no landing, so the game is the same on a fast screen
// and a slow one.
pub proof fn frames_do_not_matter(
  envelopes: [Envelope],
  batch: Batch,
  is_held: Bool,
  frame: Int,
  until: Int,
) {
  require are_in(envelopes, batch) and envelopes.size == batch.invitations.size and frame <= until
  claim after_running(after_running(envelopes, batch, is_held, frame), batch, is_held, until)
    == after_running(envelopes, batch, is_held, until)
  decreases stops_left(envelopes, batch)

  if first_due(envelopes) is some(first) and envelopes[first].due <= frame {
    frames_do_not_matter(after_stop(first, envelopes, batch, is_held), batch, is_held, frame, until)
  }
}

// Meeting the cues keeps each envelope on course, even if more cues are added meanwhile.
pub proof fn all_stay_on_course(
  envelopes: [Envelope],
  batch: Batch,
  cues: [Cue],
  more_cues: [Cue],
  is_held: Bool,
  from: Int,
  until: Int,
) {
  require are_in(envelopes, batch) and envelopes.size == batch.invitations.size
  require every envelope in envelopes { envelope.landed_in is not none or envelope.due > from }
  require meets_cues(cues, is_held, from, until)
  require (every cue in cues { more_cues.has(cue) })
    and leaves_time_to_flip(more_cues, batch.flip_ms)

  spec after = after_running(envelopes, batch, is_held, until)
  claim every index, was in envelopes {
    if is_on_course(was, batch.tangle, cues) { is_on_course(after[index], batch.tangle, more_cues) }
  } by {
    stays_on_course(was, batch, cues, is_held, after[index].wait(), from, until)
    goes_the_same_way(after[index], after[index], 0, batch.tangle, cues, more_cues)
  }
}
