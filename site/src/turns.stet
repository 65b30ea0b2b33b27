// When an envelope that a spring has thrown up may come back to the first gate.
import ./batch { Batch, leaves_time_to_flip }
import ./cues { Cue, find_followed_cues, followed_cues, goes_the_same_way, is_on_course }
import ./envelope { Envelope, Invitation, Wait }

// As in batch.stet, the spec functions have their own sums, so that a slip in the search can't
// change the rules too.

pub spec fn are_in(envelopes: [Envelope], batch: Batch) -> Bool {
  every envelope in envelopes { envelope.is_in(batch.tangle) }
}

// A step is one of the invitation's cues on the perfect run, timed from its arrival at the first
// gate.
spec fn steps_from_first_gate(invitation: Invitation, batch: Batch) -> [Cue] {
  opaque

  claim every step in result { 0 <= step.at <= 1 << 32 }

  posted = Envelope(invitation, batch.tangle)
  followed_cues(posted, batch.tangle, batch.cues).map(cue => Cue { ..cue, at: cue.at - posted.due })
}

spec fn cues_of_turn(envelope: Envelope, batch: Batch) -> [Cue] {
  require envelope.is_in(batch.tangle)

  turn = envelope.turn else return []
  steps_from_first_gate(envelope.invitation, batch)
    .map(step => Cue { ..step, at: turn.at + step.at })
}

// All the cues of the perfect run, and those of every turn that has been given.
pub spec fn plan_of(envelopes: [Envelope], batch: Batch) -> [Cue] {
  opaque

  require are_in(envelopes, batch)
  claim every cue in batch.cues { result.has(cue) }
  claim every envelope in envelopes {
    every cue in cues_of_turn(envelope, batch) { result.has(cue) }
  }

  claim every cue in result {
    batch.cues.has(cue) or any envelope in envelopes { cues_of_turn(envelope, batch).has(cue) }
  }

  batch.cues + envelopes.flat_map(envelope => cues_of_turn(envelope, batch))
}

spec fn has_room_at_first_gate(time: Int, envelopes: [Envelope], batch: Batch) -> Bool {
  every other in envelopes {
    (time - (other.invitation.posted_at + batch.tangle.feed.ms)).abs() >= batch.flip_ms
      and (if other.turn is some(turn) { (time - turn.at).abs() >= batch.flip_ms })
  }
}

// Whether this would be a fair time for the invitation to reach the first gate again.
pub spec fn is_fair(
  time: Int,
  invitation: Invitation,
  envelopes: [Envelope],
  batch: Batch,
) -> Bool {
  require are_in(envelopes, batch)

  has_room_at_first_gate(time, envelopes, batch)
    and every step in steps_from_first_gate(invitation, batch) {
      every cue in plan_of(envelopes, batch) {
        cue.is_held == step.is_held or (time + step.at - cue.at).abs() >= batch.flip_ms
      }
    }
}

// Tries a millisecond at a time, starting with a wait of `least`.
pub spec fn first_fair_wait(
  least: Wait,
  invitation: Invitation,
  soonest: Int,
  envelopes: [Envelope],
  batch: Batch,
) -> Wait {
  require are_in(envelopes, batch)
  claim least <= result
  claim result == Wait.max_value() or is_fair(soonest + result, invitation, envelopes, batch)
  claim every time in soonest + least..soonest + result {
    not is_fair(time, invitation, envelopes, batch)
  }

  decreases Wait.max_value() - least

  if least == Wait.max_value() or is_fair(soonest + least, invitation, envelopes, batch) {
    return least
  }

  first_fair_wait(least + 1, invitation, soonest, envelopes, batch)
}

// The shortest wait after which it's fair, for an invitation that could be back at `soonest`.
pub fn wait_for_turn(
  invitation: Invitation,
  soonest: Int,
  envelopes: [Envelope],
  batch: Batch,
) -> Wait {
  proved require are_in(envelopes, batch)
  claim is_fair(soonest + result, invitation, envelopes, batch)
  claim every time in soonest..soonest + result { not is_fair(time, invitation, envelopes, batch) }
  claim terminates

  Wait(first_clear_of(busy_times(invitation, envelopes, batch), soonest, batch.flip_ms) - soonest)
}

spec fn is_clear_of(times: [Int], time: Int, gap: Int) -> Bool {
  every other in times { (time - other).abs() >= gap }
}

fn first_clear_of(times: [Int], soonest: Int, gap: Int) -> Int {
  claim result >= soonest and is_clear_of(times, result, gap)
  claim every time in soonest..result { not is_clear_of(times, time, gap) }

  in_order = times.sorted()
  var clear = soonest
  for index, busy in in_order {
    // One pass is enough: it never steps back near an earlier time, or over a clear moment.
    invariant clear >= soonest and is_clear_of(in_order[..index], clear, gap)
    invariant every time in soonest..clear { not is_clear_of(times, time, gap) }

    if (clear - busy).abs() < gap { clear = busy + gap }
  }

  clear
}

// Each turn that would bring the invitation level with another, either at the first gate or at a
// cue that needs the opposite. A turn is fair if it's the flip time from all of these.
fn busy_times(invitation: Invitation, envelopes: [Envelope], batch: Batch) -> List<Int> {
  proved require are_in(envelopes, batch)
  claim every time: Int {
    is_fair(time, invitation, envelopes, batch) == is_clear_of(result, time, batch.flip_ms)
  }

  arrivals = first_gate_times(envelopes, batch)
  clashes =
    clashing_times(find_steps_from_first_gate(invitation, batch), find_plan(envelopes, batch))
  arrivals + clashes
}

fn first_gate_times(envelopes: [Envelope], batch: Batch) -> List<Int> {
  claim every time: Int {
    is_clear_of(result, time, batch.flip_ms) == has_room_at_first_gate(time, envelopes, batch)
  }

  var times = List<Int>()
  for envelope in envelopes {
    times.push(envelope.invitation.posted_at + batch.tangle.feed.ms)
    if envelope.turn is some(turn) { times.push(turn.at) }
  }

  times
}

fn clashing_times(steps: [Cue], cues: [Cue]) -> List<Int> {
  claim every step in steps {
    every cue in cues { cue.is_held == step.is_held or result.has(cue.at - step.at) }
  }

  claim every time in result {
    any step in steps {
      any cue in cues { cue.is_held != step.is_held and time == cue.at - step.at }
    }
  }

  steps.flat_map(
    step => cues.filter(cue => cue.is_held != step.is_held).map(cue => cue.at - step.at)
  )
}

pub fn find_plan(envelopes: [Envelope], batch: Batch) -> List<Cue> {
  proved require are_in(envelopes, batch)
  claim result == plan_of(envelopes, batch)

  var cues = copy batch.cues
  for envelope in envelopes {
    turn = envelope.turn else continue
    cues.append(
      find_steps_from_first_gate(envelope.invitation, batch).map(step => step.delayed(turn.at))
    )
  }

  cues
}

fn find_steps_from_first_gate(invitation: Invitation, batch: Batch) -> List<Cue> {
  claim result == steps_from_first_gate(invitation, batch)

  posted = Envelope(invitation, batch.tangle)
  find_followed_cues(posted, batch.tangle, batch.cues).map(cue => cue.delayed(-posted.due))
}

// Passing a stop takes no cue out of the plan, and a fair turn leaves time for every flip.
pub proof fn plan_grows_fairly(before: [Envelope], after: [Envelope], index: Int, batch: Batch) {
  require are_in(before, batch) and are_in(after, batch)
  require 0 <= index < before.size and after.size == before.size
  require every other in 0..before.size { other == index or after[other] == before[other] }
  require after[index].invitation == before[index].invitation
  require after[index].turn == before[index].turn
    or (before[index].turn is none
      and after[index].turn is some(turn)
      and is_fair(turn.at, before[index].invitation, before, batch))
  require leaves_time_to_flip(plan_of(before, batch), batch.flip_ms)
  claim every cue in plan_of(before, batch) { plan_of(after, batch).has(cue) }
  claim leaves_time_to_flip(plan_of(after, batch), batch.flip_ms)

  spec added = cues_of_turn(after[index], batch)
  prove every cue in plan_of(after, batch) { plan_of(before, batch).has(cue) or added.has(cue) }
  prove leaves_time_to_flip(added, batch.flip_ms)
}

// From the spring to the first gate, an envelope's turn has it on course.
pub proof fn turn_leads_home(envelope: Envelope, envelopes: [Envelope], batch: Batch) {
  require are_in(envelopes, batch) and envelopes.has(envelope)
  require batch.invitations.has(envelope.invitation) and envelope.is_in_loop()
  require leaves_time_to_flip(plan_of(envelopes, batch), batch.flip_ms)
  claim is_on_course(envelope, batch.tangle, plan_of(envelopes, batch))

  spec posted = Envelope(envelope.invitation, batch.tangle)
  goes_the_same_way(
    posted,
    envelope,
    envelope.due - posted.due,
    batch.tangle,
    batch.cues,
    plan_of(envelopes, batch),
  )
}
