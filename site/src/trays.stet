// Where a looped envelope is on its way round, and which ones are lying in a tray.
import ./envelope { Envelope }
import ./round { Round }
import ./tangle { Chute }

// This far round its loop, a tray is clear of every wedding's gates and hints.
const percent_before_tray = 49

pub fn ms_before_tray(chute: Chute) -> Int { chute.ms * percent_before_tray / 100 }

// How much of its wait the envelope still has ahead of it.
pub fn wait_left(envelope: Envelope, now: Int) -> Int {
  if not envelope.is_in_loop() { return 0 }
  leaves_at = envelope.due - (envelope.chute.ms - ms_before_tray(envelope.chute))
  (leaves_at - now).clamp(0, envelope.wait())
}

// How far along its chute the envelope is, as the time that it takes to travel that far.
pub fn ms_traveled(envelope: Envelope, now: Int) -> Int {
  envelope.chute.ms - (envelope.due - now - wait_left(envelope, now))
}

pub fn is_waiting(envelope: Envelope, now: Int) -> Bool {
  wait_left(envelope, now) > 0 and ms_traveled(envelope, now) == ms_before_tray(envelope.chute)
}

// The envelopes in this loop's tray, with the next to leave first.
pub fn waiting_in(round: Round, chute: Chute) -> List<Envelope> {
  claim is_permutation(
    result,
    round.envelopes.filter(one => one.chute.id == chute.id and is_waiting(one, round.now)),
  )

  // For as long as an envelope lies there, so do all those behind it.
  claim every behind in 0..result.size {
    every front in 0..behind {
      every time in round.now..result[front].due {
        if is_waiting(result[front], time) { is_waiting(result[behind], time) }
      }
    }
  }

  round.envelopes
    .filter(envelope => envelope.chute.id == chute.id and is_waiting(envelope, round.now))
    .sorted_by(envelope => wait_left(envelope, round.now))
}
