import ./batch { Batch }
import ./cues { Cue }
import ./envelope { Invitation }
import ./guests { Household }
import ./samples { small_batch, small_cues, small_post, small_tangle }
import ./scheduler { Shuffle, schedule, shuffle_count }
import ./weddings { Wedding }

fn needs(round: Round) -> List<(Household, Bool)> {
  upcoming(round).map(arrival => (arrival.household, arrival.cue.is_held))
}

test "the arrivals that are near come in order, with what each needs" {
  var round = Round(small_batch())
  expect needs(round) == [(:abara, false)]
  round.play_perfectly(3500)
  expect needs(round) == [(:endo, true), (:bloom, false)]
}

test "an envelope's second gate is hinted ahead of another envelope's first, if it comes sooner" {
  var round = Round(small_batch())
  round.play_perfectly(2950)
  expect needs(round) == [(:endo, true), (:endo, true), (:bloom, false)]
}

test "the way to a spring is suggested unless it would misdirect an envelope that's on course" {
  finch_arrives = each(5799, 5800)
  post = small_post + [Invitation { household: :finch, posted_at: i32(finch_arrives - 5000) }]
  cues = small_cues
    + [Cue { at: finch_arrives, is_held: true }, Cue { at: finch_arrives + 1000, is_held: true }]
  var round = Round(Batch.checked(small_tangle(), post, cues, 500) else panic("unfair"))

  // Bloom's misses its first gate, and needs the lever let go at 5500 to reach the spring.
  round.play_perfectly(4000)
  round.advance(4500)
  expect needs(round).has((:bloom, false)) == (finch_arrives == 5800)
  expect needs(round).has((:finch, true))
}

// Plays a tenth of a second, by the first hint or else against it.
fn follow_hint(edit round: Round, slips: Bool = false) {
  if upcoming(round).first() is some(arrival) { round.set_lever(arrival.cue.is_held != slips) }
  round.advance(round.now + 100)
}

test "doing what the first hint says, ten times a second, wins every shuffle of every wedding" {
  set_time_limit(120s)
  wedding = each(Wedding.all)
  for shuffle in 0..shuffle_count {
    var round = Round(schedule(wedding, shuffle))
    while not round.is_over() { follow_hint(edit round) }

    expect round.astray_count() == 0
  }
}

test "all through every perfect run, the hints are exactly the cues that are coming" {
  set_time_limit(120s)
  wedding = each(Wedding.all)
  for shuffle in 0..shuffle_count {
    var round = Round(schedule(wedding, shuffle))
    cues = round.batch.cues.sorted_by(cue => cue.at)
    while not round.is_over() {
      coming = cues.filter(cue => round.now < cue.at <= round.now + 1600)
      expect upcoming(round).map(arrival => arrival.cue) == coming
      round.play_perfectly(round.now + 100)
    }
  }
}

// The player does the opposite of the hint for half a second, once for each of these times.
type SlipTime = Int where 0 <= it < 45_000

test "after any slips, the hints lose no envelope that's on course" (
  wedding: Wedding,
  shuffle: Shuffle,
  slips: List<SlipTime>,
) {
  var round = Round(schedule(wedding, shuffle))
  while slips.any(slip => round.now < slip + 500) {
    follow_hint(edit round, slips: slips.any(slip => slip <= round.now < slip + 500))
  }

  // An envelope is on course if the perfect run would have it in the same place.
  var perfect = Round(round.batch)
  perfect.play_perfectly(round.now)
  were_on_course = round.envelopes.map(envelope => perfect.envelopes.has(envelope))
  while not round.is_over() { follow_hint(edit round) }

  for index, envelope in round.envelopes {
    expect envelope.is_delivered() or not were_on_course[index]
  }
}
