import ./samples { small_batch }

fn landings(round: Round) -> List<Mailbox?> { round.envelopes.map(envelope => envelope.landed_in) }

test "the perfect player delivers everything, at any frame rate" {
  frame = each(1, 16, 700, 60_000)
  var round = Round(small_batch())
  while not round.is_over() { round.play_perfectly(round.now + frame) }

  expect landings(round) == [:heart, :sun, :heart]
  expect round.delivered_count() == 3 and round.post_in(:heart).size == 2
}

test "a flip that helps one envelope can misdirect another" {
  var round = Round(small_batch())
  expect round.in_flight().size == 3
  round.advance(2000)
  round.set_lever(true)
  round.advance(5000)
  expect round.in_flight().size == 1 and not round.is_over()
  round.advance(6500)
  expect landings(round) == [:heart, :sun, :sun]
  expect round.is_over() and round.delivered_count() == 2
}

// The small tangle again, written straight from its picture and the lever's whole history. It
// leaves out the tray, since none of the small batch ever waits. Its envelopes would come back at
// 6000, 8000 and 9500, by express or not. That's after the perfect run, and their cues are the flip
// time apart.
fn landing_by_hand(posted_at: Int, flips: [Int]) -> Mailbox {
  for first_gate in [posted_at + 5000, posted_at + 10_000] {
    if not was_held(flips, first_gate) { return :heart }
    if was_held(flips, first_gate + 1000) { return :sun }
  }

  :goose
}

fn was_held(flips: [Int], at: Int) -> Bool { flips.count(flip => flip < at) % 2 == 1 }

// Flips come on quarter seconds, so that many tie with an arrival.
type Quarters = Int where 0 <= it <= 16

test "any flips land the envelopes where the lever's history says" (pauses: List<Quarters>) {
  var round = Round(small_batch()), flips = List<Int>()
  for pause in pauses {
    round.advance(round.now + pause * 250)
    round.set_lever(not round.is_held)
    flips.push(round.now)
  }

  round.advance(round.now + 20_000)
  for envelope in round.envelopes {
    expect envelope.landed_in == landing_by_hand(envelope.invitation.posted_at, flips)
    expect envelope.wait() == 0
  }
}
