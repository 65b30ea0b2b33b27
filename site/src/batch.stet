// A batch of invitations that's fair to play. The scheduler proposes one, and this file decides.
import ./cues { Cue, is_on_course, leads_home }
import ./envelope { Envelope, Invitation }
import ./tangle { Tangle }

pub const fewest_in_flight = 3

// Nothing is asked of the player before this time.
pub const lead_in = 1000

// The time that a batch allows for each flip. People react in about a quarter of a second, and here
// they can see each envelope coming.
pub type FlipTime = Int where it >= 400

pub type Batch {
  pub readonly tangle: Tangle,
  pub readonly invitations: List<Invitation>,
  pub readonly cues: List<Cue>,
  pub readonly flip_ms: FlipTime,
}
  // A perfect run exists, and a person has time to make it.
  claim every invitation in @invitations {
    is_on_course(Envelope(invitation, @tangle), @tangle, @cues)
  }
  claim every cue in @cues { cue.at >= lead_in }
  claim every invitation in @invitations { invitation.posted_at + @tangle.feed.ms >= lead_in }
  claim every cue in @cues {
    every other in @cues { not cue.clashes_with(other, @flip_ms) }
  }
  claim are_for_different_households(@invitations)
  claim is_quickening(@invitations)
  claim is_busy(@invitations, @tangle)

spec fn are_for_different_households(invitations: [Invitation]) -> Bool {
  every later in 0..invitations.size {
    every earlier in 0..later {
      invitations[earlier].household != invitations[later].household
    }
  }
}

// Each invitation follows the last more closely than that one followed the one before.
spec fn is_quickening(invitations: [Invitation]) -> Bool {
  every index in 2..invitations.size {
    0 < gap_before(invitations, index) < gap_before(invitations, index - 1)
  }
}

// The first few are in the chutes from the start, and none can land until another has replaced it.
pub spec fn is_busy(invitations: [Invitation], tangle: Tangle) -> Bool {
  invitations.size >= fewest_in_flight and every index in 0..invitations.size {
    invitations[index].posted_at
      <= (if index < fewest_in_flight {
        0
      } else {
        invitations[index - fewest_in_flight].earliest_landing(tangle)
      })
  }
}

fn gap_before(invitations: [Invitation], index: Int) -> Int {
  require 0 < index < invitations.size

  Int(invitations[index].posted_at) - invitations[index - 1].posted_at
}

// Returns none if the proposal breaks any of a batch's claims.
pub fn Batch.checked(
  take tangle: Tangle,
  take invitations: List<Invitation>,
  take cues: List<Cue>,
  flip_ms: FlipTime,
) -> Batch? {
  is_fair = invitations.all(invitation => leads_home(Envelope(invitation, tangle), tangle, cues))
    and cues.all(cue => cue.at >= lead_in)
    and invitations.all(invitation => invitation.posted_at + tangle.feed.ms >= lead_in)
    and cues.all(cue => cues.all(other => not cue.clashes_with(other, flip_ms)))
    and has_no_repeats(invitations)
    and keeps_quickening(invitations)
    and keeps_busy(invitations, tangle)

  if is_fair { Batch { tangle, invitations, cues, flip_ms } } else { none }
}

fn has_no_repeats(invitations: [Invitation]) -> Bool {
  claim result == are_for_different_households(invitations)

  for later in 0..invitations.size {
    for earlier in 0..later {
      if invitations[earlier].household == invitations[later].household { return false }
    }
  }

  true
}

fn keeps_quickening(invitations: [Invitation]) -> Bool {
  claim result == is_quickening(invitations)

  for index in 2..invitations.size {
    if not (0 < gap_before(invitations, index) < gap_before(invitations, index - 1)) {
      return false
    }
  }

  true
}

fn keeps_busy(invitations: [Invitation], tangle: Tangle) -> Bool {
  claim result == is_busy(invitations, tangle)

  trip = tangle.shortest_trip()
  for index in 0..invitations.size {
    replaced = index - fewest_in_flight
    if replaced < 0 and invitations[index].posted_at > 0 { return false }
    if replaced >= 0 and invitations[index].posted_at > trip + invitations[replaced].posted_at {
      return false
    }
  }

  invitations.size >= fewest_in_flight
}
