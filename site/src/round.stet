// One batch being sorted: the clock, the lever and every envelope.
import ./batch { Batch, fewest_in_flight, leaves_time_to_flip }
import ./cues { Cue, is_on_course, meets_cues }
import ./envelope { Envelope }
import ./express
import ./falling { after_falling }
import ./guests { Mailbox }
import ./traffic { after_running, all_stay_on_course, run }
import ./turns { plan_of, turn_leads_home }

pub type Round {
  pub readonly batch: Batch,
  pub readonly envelopes: List<Envelope>,
  pub readonly now: Int = 0,
  pub readonly is_held: Bool = false,
}
  claim @now >= 0

  // No invitation is ever lost or copied.
  claim @envelopes.size == @batch.invitations.size
  claim every index in 0..@envelopes.size {
    @envelopes[index].invitation == @batch.invitations[index]
  }

  // No envelope waits at a stop, or lands ahead of the clock.
  claim every envelope in @envelopes {
    envelope.is_in(@batch.tangle) and (envelope.landed_in is none) == (envelope.due > @now)
  }

  // However many have been given turns, there's time for every flip.
  claim leaves_time_to_flip(plan_of(@envelopes, @batch), @batch.flip_ms)

pub fn Round.new(take batch: Batch) -> Round {
  claim identical(result.batch, batch) and result.now == 0 and not result.is_held
  claim every envelope in result.envelopes {
    envelope == Envelope(envelope.invitation, batch.tangle)
  }

  claim result.is_perfect_so_far() and not result.is_express_open()

  envelopes = batch.invitations.map(invitation => Envelope(invitation, batch.tangle))
  Round { batch, envelopes }
}

pub spec fn Round.is_perfect_so_far(self) -> Bool {
  every envelope in @envelopes { is_on_course(envelope, @batch.tangle, @batch.cues) }
}

// The batch's cues, which are those of the perfect run, and those of every turn that has been
// given.
pub spec fn Round.plan(self) -> [Cue] { plan_of(@envelopes, @batch) }

// A flip doesn't turn back an envelope that has already reached its gate.
pub fn Round.set_lever(edit self, is_held: Bool) {
  claim identical(self, Round { ..old self, is_held })

  @is_held = is_held
}

// Moves the clock on to `until`, with the lever where it is.
pub fn Round.advance(edit self, until: Int) {
  require until >= @now
  claim @now == until and @is_held == old @is_held and identical(@batch, old @batch)
  claim @envelopes == after_running(old @envelopes, @batch, @is_held, until)
  claim every index in 0..@envelopes.size {
    @envelopes[index]
      == after_falling((old @envelopes)[index], @batch, @is_held, @envelopes[index].wait(), until)
  }

  claim terminates

  // An envelope that has landed never turns up in a second mailbox, and a turn never changes.
  claim every index, was in old @envelopes {
    (was.landed_in is none or @envelopes[index] == was)
      and (was.turn is none or @envelopes[index].turn == was.turn)
  }

  // A player who meets every cue can do as they like in between.
  claim if old @is_perfect_so_far() and meets_cues(@batch.cues, @is_held, old @now, until) {
    @is_perfect_so_far()
  } by {
    all_stay_on_course(old @envelopes, @batch, @batch.cues, @batch.cues, @is_held, old @now, until)
  }

  // Nor does that player lose an envelope that's on course, whatever has become of the others.
  claim if meets_cues(old @plan(), @is_held, old @now, until) {
    every index, was in old @envelopes {
      if is_on_course(was, @batch.tangle, old @plan()) {
        is_on_course(@envelopes[index], @batch.tangle, @plan())
      }
    }
  } by {
    all_stay_on_course(old @envelopes, @batch, old @plan(), @plan(), @is_held, old @now, until)
  }

  @envelopes = run(@envelopes, @batch, @is_held, until)
  @now = until
}

// Moves the clock on to `until`, and works the lever as a perfect player would.
pub fn Round.play_perfectly(edit self, until: Int) {
  require until >= @now
  claim @now == until and identical(@batch, old @batch)
  claim if old @is_perfect_so_far() { @is_perfect_so_far() }
  claim terminates

  while @next_cue() is some(cue) and cue.at <= until {
    invariant @now <= until and (if old @is_perfect_so_far() { @is_perfect_so_far() })

    @set_lever(cue.is_held)
    @advance(cue.at)
  }

  @advance(until)

  // A person wouldn't leave a flip until the last instant.
  if @next_cue() is some(cue) and cue.at - until <= @batch.flip_ms / 2 { @set_lever(cue.is_held) }
}

fn Round.next_cue(self) -> Cue? {
  @batch.cues.filter(cue => cue.at > @now).min_by(cue => cue.at)
}

pub fn Round.is_express_open(self) -> Bool {
  claim result == every invitation in @batch.invitations {
    invitation.posted_at + @batch.tangle.feed.ms <= @now
  }

  @now >= express.opens_at(@batch)
}

pub fn Round.is_over(self) -> Bool {
  claim result == not (any envelope in @envelopes { envelope.landed_in is none })

  @envelopes.all(envelope => envelope.landed_in is not none)
}

pub fn Round.delivered_count(self) -> Int {
  claim result == @envelopes.count(one => one.landed_in == one.invitation.household.home)

  @envelopes.count(envelope => envelope.is_delivered())
}

pub fn Round.astray_count(self) -> Int {
  // Each envelope is counted once: as delivered, as astray, or as still to go.
  claim @delivered_count() + result + @envelopes.count(one => one.landed_in is none)
    == @envelopes.size

  @envelopes.count(envelope => envelope.landed_in is not none and not envelope.is_delivered())
}

pub fn Round.unposted_count(self) -> Int {
  @envelopes.count(envelope => envelope.invitation.posted_at > @now)
}

pub fn Round.in_flight(self) -> List<Envelope> {
  claim result == @envelopes.filter(one => one.invitation.posted_at <= @now < one.due)

  // Several are in flight until the last is posted.
  claim if any one in @envelopes { one.invitation.posted_at > @now } { result.size >= 3 } by {
    if @envelopes.find_where(one => one.invitation.posted_at > @now) is some(waiting) {
      three_in_a_row_are_in_flight(self, waiting)
    }
  }

  @envelopes.filter(envelope => envelope.is_in_flight(@now))
}

// This is the step that proves the rule above. It finds the three that make up the count, which
// were posted one after another, ahead of the one that's waiting.
proof fn three_in_a_row_are_in_flight(round: Round, waiting: Int) {
  require 0 <= waiting < round.envelopes.size
  require round.envelopes[waiting].invitation.posted_at > round.now
  claim any first in 0..=waiting - fewest_in_flight { are_in_flight_from(round, first) }
  claim round.envelopes.count(one => one.is_in_flight(round.now)) >= 3
  decreases waiting

  if round.envelopes[waiting - 1].invitation.posted_at > round.now {
    three_in_a_row_are_in_flight(round, waiting - 1)
  } else {
    prove are_in_flight_from(round, waiting - fewest_in_flight)
    prove round.envelopes[waiting - 3..waiting].count(one => one.is_in_flight(round.now)) == 3
  }
}

spec fn are_in_flight_from(round: Round, first: Int) -> Bool {
  0 <= first <= round.envelopes.size - 3
    and every index in first..first + 3 { round.envelopes[index].is_in_flight(round.now) }
}

pub fn Round.post_in(self, mailbox: Mailbox) -> List<Envelope> {
  @envelopes.filter(envelope => envelope.landed_in == mailbox)
}

// When a batch is over, whoever opens all the mailboxes finds each envelope once.
pub proof fn each_is_in_one_mailbox(round: Round, envelope: Envelope, mailbox: Mailbox) {
  require round.is_over() and round.envelopes.has(envelope)
  claim envelope.landed_in is not none
  claim round.post_in(mailbox).count_of(envelope) == Int(envelope.landed_in == mailbox)
}

pub proof fn a_perfect_run_delivers_everything(round: Round) {
  require round.is_perfect_so_far() and round.is_over()
  claim every envelope in round.envelopes {
    envelope.landed_in == envelope.invitation.household.home
  }
}

// Once a spring has thrown an envelope up, the cues lead it home.
pub proof fn a_second_chance_is_real(round: Round, envelope: Envelope) {
  require round.envelopes.has(envelope) and envelope.is_in_loop()
  claim is_on_course(envelope, round.batch.tangle, round.plan())

  turn_leads_home(envelope, round.envelopes, round.batch)
}

pub proof fn every_envelope_lands(round: Round) {
  claim every envelope in round.envelopes {
    if round.now >= envelope.invitation.deadline(round.batch.tangle) + envelope.wait() {
      envelope.landed_in is not none
    }
  }
}
