// A batch of invitations that's fair to play. The scheduler proposes one, and this file decides.
import ./cues { Cue, is_on_course, leads_home }
import ./envelope { Envelope, Invitation }
import ./tangle { Tangle }

pub const fewest_in_flight = 3

// As in music, the gaps within a bar may be uneven, so long as each bar is quicker than the last.
pub const gaps_in_bar = 4

// Nothing is asked of the player before this time.
pub const lead_in = 1000

// The time that a batch allows for each flip. People react in about a quarter of a second, and here
// they can see each envelope coming.
pub type FlipTime = Int where it >= 400

pub type Batch {
  pub readonly tangle: Tangle,
  pub readonly invitations: List<Invitation>,
  pub readonly cues: List<Cue>,
  pub readonly flip_ms: FlipTime,
}
  // A perfect run exists, and a person has time to make it.
  claim all_get_home(@invitations, @tangle, @cues)
  claim starts_gently(@invitations, @tangle, @cues)
  claim leaves_time_to_flip(@cues, @flip_ms)
  claim are_for_different_households(@invitations)
  claim are_in_order(@invitations) and is_quickening(@invitations)
  claim is_busy(@invitations, @tangle)

// The spec functions here have their own numbers and sums, so that a slip in the check's can't
// change the rules too.

spec fn all_get_home(invitations: [Invitation], tangle: Tangle, cues: [Cue]) -> Bool {
  every invitation in invitations { is_on_course(Envelope(invitation, tangle), tangle, cues) }
}

spec fn starts_gently(invitations: [Invitation], tangle: Tangle, cues: [Cue]) -> Bool {
  (every cue in cues { cue.at >= 1000 })
    and every invitation in invitations { invitation.posted_at + tangle.feed.ms >= 1000 }
}

pub spec fn leaves_time_to_flip(cues: [Cue], flip_ms: Int) -> Bool {
  every earlier in cues {
    every later in cues {
      if earlier.at <= later.at and earlier.is_held != later.is_held {
        later.at - earlier.at >= flip_ms
      }
    }
  }
}

spec fn are_for_different_households(invitations: [Invitation]) -> Bool {
  every later in 0..invitations.size {
    every earlier in 0..later {
      invitations[earlier].household != invitations[later].household
    }
  }
}

spec fn are_in_order(invitations: [Invitation]) -> Bool {
  every index in 1..invitations.size {
    invitations[index - 1].posted_at < invitations[index].posted_at
  }
}

// Counting back from the end in bars of four gaps, each bar's average gap is shorter than that of
// the bar before it. The first bar has whatever gaps are left, so every gap is in one.
spec fn is_quickening(invitations: [Invitation]) -> Bool {
  every end in 5..invitations.size {
    if end % 4 == (invitations.size - 1) % 4 {
      (invitations[end].posted_at - invitations[end - 4].posted_at) * min(end - 4, 4)
        < (invitations[end - 4].posted_at - invitations[max(end - 8, 0)].posted_at) * 4
    }
  }
}

// The first three are in the chutes from the start, and none can land until another has replaced
// it.
pub spec fn is_busy(invitations: [Invitation], tangle: Tangle) -> Bool {
  invitations.size >= 3 and every index in 0..invitations.size {
    invitations[index].posted_at
      <= (if index < 3 { 0 } else { invitations[index - 3].earliest_landing(tangle) })
  }
}

pub fn ends_bar(index: Size, count: Size) -> Bool { (count - 1 - index) % gaps_in_bar == 0 }

// Whether a whole bar that begins at `start`, and ends at this time, is quicker than the one
// before.
pub fn is_quicker_bar(invitations: [Invitation], start: Int, ends_at: Int) -> Bool {
  require 0 < start < invitations.size

  gaps_before = min(start, gaps_in_bar)
  starts_at = Int(invitations[start].posted_at)
  ms_before = starts_at - invitations[start - gaps_before].posted_at
  (ends_at - starts_at) * gaps_before < ms_before * gaps_in_bar
}

// Returns none if the proposal breaks any of a batch's claims.
pub fn Batch.checked(
  take tangle: Tangle,
  take invitations: List<Invitation>,
  take cues: List<Cue>,
  flip_ms: FlipTime,
) -> Batch? {
  claim (result is not none)
    == (all_get_home(invitations, tangle, cues)
      and starts_gently(invitations, tangle, cues)
      and leaves_time_to_flip(cues, flip_ms)
      and are_for_different_households(invitations)
      and are_in_order(invitations)
      and is_quickening(invitations)
      and is_busy(invitations, tangle))
  claim if result is some(batch) {
    batch.tangle == tangle
      and batch.invitations == invitations
      and batch.cues == cues
      and batch.flip_ms == flip_ms
  }

  is_fair = invitations.all(invitation => leads_home(Envelope(invitation, tangle), tangle, cues))
    and cues.all(cue => cue.at >= lead_in)
    and invitations.all(invitation => invitation.posted_at + tangle.feed.ms >= lead_in)
    and cues.all(cue => cues.all(other => not cue.clashes_with(other, flip_ms)))
    and has_no_repeats(invitations)
    and keeps_quickening(invitations)
    and keeps_busy(invitations, tangle)

  if is_fair { Batch { tangle, invitations, cues, flip_ms } } else { none }
}

fn has_no_repeats(invitations: [Invitation]) -> Bool {
  claim result == are_for_different_households(invitations)

  for later in 0..invitations.size {
    for earlier in 0..later {
      if invitations[earlier].household == invitations[later].household { return false }
    }
  }

  true
}

fn keeps_quickening(invitations: [Invitation]) -> Bool {
  claim result == (are_in_order(invitations) and is_quickening(invitations))

  for index in 1..invitations.size {
    if invitations[index - 1].posted_at >= invitations[index].posted_at { return false }
  }

  for index in gaps_in_bar + 1..invitations.size {
    if not ends_bar(index, invitations.size) { continue }
    if not is_quicker_bar(invitations, index - gaps_in_bar, invitations[index].posted_at) {
      return false
    }
  }

  true
}

fn keeps_busy(invitations: [Invitation], tangle: Tangle) -> Bool {
  claim result == is_busy(invitations, tangle)

  trip = tangle.shortest_trip()
  for index in 0..invitations.size {
    replaced = index - fewest_in_flight
    if replaced < 0 and invitations[index].posted_at > 0 { return false }
    if replaced >= 0 and invitations[index].posted_at > trip + invitations[replaced].posted_at {
      return false
    }
  }

  invitations.size >= fewest_in_flight
}

// No batch asks for two things at once, or for a flip that's too quick for a person.
pub proof fn no_flip_is_too_quick(batch: Batch, hold: Cue, release: Cue) {
  require batch.cues.has(hold) and batch.cues.has(release)
  require hold.is_held and not release.is_held
  claim hold.at + 400 <= release.at or release.at + 400 <= hold.at
}
