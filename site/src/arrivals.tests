import random { Rng }
import ./batch { Batch }
import ./cues { Cue, find_followed_cues, leads_home }
import ./envelope { Invitation }
import ./guests { Household }
import ./routes { is_bound_for_home }
import ./samples { small_batch, small_cues, small_post, small_tangle }
import ./scheduler { Shuffle, schedule, shuffle_count }
import ./slips { envelope_for, landing, next_due, played, turns_given }
import ./turns { find_plan }
import ./weddings { Wedding }

fn needs(round: Round) -> List<(Household, Bool)> {
  upcoming(round).map(arrival => (arrival.household, arrival.cue.is_held))
}

fn hints_for(round: Round, household: Household) -> List<Cue> {
  upcoming(round).filter(arrival => arrival.household == household).map(arrival => arrival.cue)
}

// Plays for a moment, by the first hint or else against it.
fn follow_hint(edit round: Round, slips: Bool = false, ms: Int = 100) {
  if upcoming(round).first() is some(arrival) { round.set_lever(arrival.cue.is_held != slips) }
  round.advance(round.now + ms)
}

fn follow_hints_to_end(edit round: Round) {
  while not round.is_over() { follow_hint(edit round) }
}

// Plays a millisecond at a time by the first hint, and returns all that's hinted for the household.
fn hinted_until(edit round: Round, until: Int, household: Household) -> List<(Int, Bool)> {
  var hinted = List<Cue>()
  while round.now < until {
    hinted.append(hints_for(round, household).filter(cue => not hinted.has(cue)))
    follow_hint(edit round, ms: 1)
  }

  hinted.map(cue => (cue.at, cue.is_held))
}

// Plays until the next envelope reaches a stop, or for a tenth of a second. The lever goes by the
// first hint, except for one time in `odds`, when it goes against it.
fn blunder_on(edit round: Round, edit rng: Rng, odds: Int) {
  due = next_due(round) else panic("the batch is over")
  follow_hint(edit round, slips: rng.below(odds) == 0, ms: min(due - round.now, 100))
}

test "the arrivals that are near come in order, with what each needs" {
  var round = Round(small_batch())
  expect needs(round) == [(:abara, false)]
  round.play_perfectly(3500)
  expect needs(round) == [(:endo, true), (:bloom, false)]
}

test "an envelope's second gate is hinted ahead of another envelope's first, if it comes sooner" {
  var round = Round(small_batch())
  round.play_perfectly(2950)
  expect needs(round) == [(:endo, true), (:endo, true), (:bloom, false)]
}

test "the way to a spring is suggested unless it would misdirect an envelope that's on course" {
  finch_arrives = each(5999, 6000)
  post = small_post + [Invitation { household: :finch, posted_at: i32(finch_arrives - 5000) }]
  cues = small_cues
    + [Cue { at: finch_arrives, is_held: true }, Cue { at: finch_arrives + 1000, is_held: true }]
  var round = Round(Batch.checked(small_tangle(), post, cues, 500) else panic("unfair"))

  // Bloom's misses its first gate, and needs the lever let go at 5500 to reach the spring.
  round.play_perfectly(4000)
  round.advance(4500)
  expect needs(round).has((:bloom, false)) == (finch_arrives == 6000)
  expect needs(round).has((:finch, true))
}

test "the way to a spring also gives way to an envelope that has a turn" {
  doyle_arrives = each(7499, 7500)

  // Costa's only keeps the chutes busy until Doyle's is posted.
  post = small_post + [
    Invitation { household: :costa, posted_at: 0 },
    Invitation { household: :doyle, posted_at: i32(doyle_arrives - 5000) },
  ]
  cues = small_cues + [Cue { at: 5000, is_held: false }, Cue { at: doyle_arrives, is_held: false }]
  var round = Round(Batch.checked(small_tangle(), post, cues, 500) else panic("unfair"))

  // Endo's misses its second gate, and has the turn 8000. Then Doyle's misses its first, and needs
  // the lever let go a second later.
  round.play_perfectly(3500)
  round.set_lever(false)
  round.advance(7000)
  round.set_lever(true)
  round.advance(7500)
  expect round.envelopes[1].turn?.at == 8000
  expect needs(round).has((:doyle, false)) == (doyle_arrives == 7500)
  expect needs(round).has((:endo, true))
}

test "a turn is hinted from gate to gate, until its envelope takes a wrong one" {
  is_wrong = each(false, true)
  var round = played(schedule(:elopement, 0), [7591], until: 7591)
  while round.now < 21_700 { follow_hint(edit round) }

  expect hints_for(round, :doyle) == [Cue { at: 21_800, is_held: false }]
  round.set_lever(is_wrong)
  round.advance(21_800)
  while round.now < 24_200 { follow_hint(edit round) }

  expect hints_for(round, :doyle)
    == (if is_wrong { [] } else { [Cue { at: 24_291, is_held: true }] })
}

test "an express is hinted from gate to gate, like any other envelope that has a turn" {
  var round = played(schedule(:elopement, 0), [36_346], until: 36_346)
  expect hinted_until(edit round, 47_701, :finch)
    == [(41_445, true), (43_936, false), (45_847, true)]
  expect round.is_over()
}

test "a stray gets no hint just ahead of a gate where an envelope on course needs the opposite" {
  var round = played(schedule(:village, 0), [30_256], until: 30_256)
  expect hinted_until(edit round, 32_320, :novak) == []
  expect hints_for(round, :bloom) == [Cue { at: 32_628, is_held: false }]
  follow_hints_to_end(edit round)
  expect round.delivered_count() == 15
}

test "a rescue that isn't hinted can still be made" {
  var round = played(schedule(:village, 0), [30_256], until: 30_256)
  _ = hinted_until(edit round, 32_319, :novak)
  round.set_lever(true)
  round.advance(32_627)
  round.set_lever(false)
  follow_hints_to_end(edit round)
  expect envelope_for(round, :novak).turn?.at == 42_606
  expect landing(round, :novak) == (:anchor, 48_111)
  expect round.astray_count() == 0
}

test "a stray's hint doesn't turn up when the envelope that it gave way to has passed" {
  var round = played(schedule(:garden, 0), [48_261], until: 48_261)
  expect hinted_until(edit round, 50_160, :joyce) == []
  expect needs(round).first() == (Household.rossi, true)
  expect hinted_until(edit round, 50_230, :joyce) == []
}

test "a stray gives way to a gate even if the envelope that was on course goes wrong there" {
  var round = played(schedule(:garden, 0), [48_261, 50_161], until: 50_161)
  expect not is_bound_for_home(envelope_for(round, :rossi), round.batch.tangle)
  expect envelope_for(round, :joyce).due == 50_230
  expect hinted_until(edit round, 50_230, :joyce) == []
}

test "a stray doesn't give way to a gate that the other envelope will no longer reach" {
  var one_slip = played(schedule(:garden, 0), [13_641], until: 13_641)
  expect hinted_until(edit one_slip, 15_331, :sato) == []
  expect hints_for(one_slip, :kim).has(Cue { at: 15_332, is_held: true })
  expect hinted_until(edit one_slip, 15_500, :sato) == []

  var round = played(schedule(:garden, 0), [12_600, 13_641], until: 13_641)
  expect hinted_until(edit round, 15_500, :sato) == [(15_500, false)]
  follow_hints_to_end(edit round)
  expect turns_given(round) == [(:kim, 23_127), (:sato, 24_986)] and round.delivered_count() == 20
}

test "exactly the flip time is enough for a stray's hint" {
  var round = played(schedule(:garden, 7), [39_503], until: 39_503)
  expect hinted_until(edit round, 41_362, :finch) == [(41_362, false)]
  follow_hints_to_end(edit round)
  expect envelope_for(round, :finch).turn?.at == 53_096
  expect landing(round, :finch) == (:sun, 58_839)
}

test "a millisecond less than the flip time isn't enough for a stray's hint" {
  var round = played(schedule(:castle, 6), [18_005], until: 18_005)
  expect hinted_until(edit round, 19_776, :novak) == []
  expect hints_for(round, :abara).has(Cue { at: 19_776 + 449, is_held: false })
}

test "doing what the first hint says, ten times a second, wins every shuffle of every wedding" {
  set_time_limit(120s)
  wedding = each(Wedding.all)
  for shuffle in 0..shuffle_count {
    var round = Round(schedule(wedding, shuffle))
    follow_hints_to_end(edit round)
    expect round.astray_count() == 0
  }
}

test "all through every perfect run, the hints are exactly the cues that are coming" {
  set_time_limit(120s)
  wedding = each(Wedding.all)
  for shuffle in 0..shuffle_count {
    var round = Round(schedule(wedding, shuffle))
    cues = round.batch.cues.sorted_by(cue => cue.at)
    while not round.is_over() {
      coming = cues.filter(cue => round.now < cue.at <= round.now + 1600)
      expect upcoming(round).map(arrival => arrival.cue) == coming
      round.play_perfectly(round.now + 100)
    }
  }
}

test "in every shuffle, the hints rescue any one envelope from a spring, with time for each flip" {
  set_time_limit(120s)
  wedding = each(Wedding.all)
  for shuffle in 0..shuffle_count {
    batch = schedule(wedding, shuffle)
    for index, invitation in batch.invitations {
      second = arrivals_toward(:home, Envelope(invitation, batch.tangle), batch.tangle)[1].cue
      expect batch.cues.has(second)

      // No slip sends just this one astray if another is at a gate in the same millisecond.
      if batch.cues.count(cue => cue == second) > 1 { continue }
      var round = played(batch, [second.at], until: second.at), last = second
      while not round.is_over() {
        next = upcoming(round).first()?.cue else {
          round.advance(round.now + 1000)
          continue
        }

        expect next.is_held == last.is_held or next.at - last.at >= wedding.flip_ms
        round.set_lever(next.is_held)
        round.advance(next.at)
        last = next
      }

      expect round.astray_count() == 0 and round.envelopes[index].has_looped()
    }
  }
}

// The player does the opposite of the hint for half a second, once for each of these times.
type SlipTime = Int where 0 <= it < 45_000

test "after any slips, the hints lose no envelope that's on course" (
  wedding: Wedding,
  shuffle: Shuffle,
  slips: List<SlipTime>,
) {
  var round = Round(schedule(wedding, shuffle))
  while slips.any(slip => round.now < slip + 500) {
    follow_hint(edit round, slips: slips.any(slip => slip <= round.now < slip + 500))
  }

  // An envelope is on course if the perfect run would have it in the same place, or if it has a
  // turn and its house is still ahead of it.
  var perfect = Round(round.batch)
  perfect.play_perfectly(round.now)
  were_on_course = round.envelopes.map(
    envelope => perfect.envelopes.has(envelope)
      or (envelope.has_looped()
        and routes.houses_below(round.batch.tangle, envelope.chute.to).has(envelope.home()))
  )
  had_looped = round.envelopes.map(envelope => envelope.has_looped())
  follow_hints_to_end(edit round)
  for index, envelope in round.envelopes {
    is_thrown_since = envelope.has_looped() and not had_looped[index]
    expect envelope.is_delivered() or not (were_on_course[index] or is_thrown_since)
  }
}

test "after any slips, a hint that reverses the one before it stands for the flip time" {
  set_time_limit(120s)
  (wedding, odds) = (each(Wedding.all), each(2, 4, 12))
  for shuffle in 0..shuffle_count {
    var round = Round(schedule(wedding, shuffle)), rng = random.stream(shuffle, odds)
    var shown: Cue? = none, was_held = false, stands_until = 0
    while not round.is_over() {
      next = upcoming(round).first()?.cue
      if next != shown {
        expect round.now >= stands_until
        if next is some(cue) and cue.is_held != was_held {
          stands_until = round.now + wedding.flip_ms
          was_held = cue.is_held
        }
      }

      shown = next
      blunder_on(edit round, edit rng, odds)
    }
  }
}

// What a stray that still has its second chance needs, if its next gate has a spring on one side.
fn way_to_spring(stray: Envelope, round: Round) -> Cue? {
  stops = round.batch.tangle.stops
  :gate(gate) = stops[stray.chute.to] else return none
  if stray.has_looped() { return none }
  is_held = try [true, false].first_where(one => stops[gate.open_chute(one).to] is :spring(_))
  Cue { at: stray.due, is_held }
}

// This model remembers all that envelopes on course have needed, where the page works it out
// afresh.
test "after any slips, the hints are every cue of those on course, and each rescue that's fair" {
  set_time_limit(120s)
  (wedding, odds) = (each(Wedding.all), each(2, 4, 12))
  var rescues = 0
  for shuffle in 0..shuffle_count {
    var round = Round(schedule(wedding, shuffle)), rng = random.stream(shuffle, odds)
    var needed = List<Cue>()
    tangle = copy round.batch.tangle
    while not round.is_over() {
      plan = find_plan(round.envelopes, round.batch)
      needed.retain(cue => cue.at <= round.now)
      var fair = List<(Household, Cue)>()
      on_course = round.envelopes.filter(one => leads_home(one, tangle, plan))
      expect on_course == round.envelopes.filter(one => is_bound_for_home(one, tangle))
      for envelope in on_course {
        ahead = find_followed_cues(envelope, tangle, plan)
        needed.extend(ahead)
        fair.append(ahead.map(cue => (envelope.invitation.household, cue)))
      }

      for stray in round.envelopes.filter(one => not leads_home(one, tangle, plan)) {
        cue = way_to_spring(stray, round) else continue
        opposite = needed.filter(other => other.is_held != cue.is_held)
        if opposite.all(other => (other.at - cue.at).abs() >= wedding.flip_ms) {
          fair.push((stray.invitation.household, cue))
          rescues += 1
        }
      }

      hinted = upcoming(round).map(arrival => (arrival.household, arrival.cue))
      near = fair.filter(((_, cue)) => cue.at <= round.now + 1600)
      expect hinted.size == near.size and near.all(hint => hinted.has(hint))
      blunder_on(edit round, edit rng, odds)
    }
  }

  expect rescues > 0
}

// The hints rely on these two, so a new wedding has to keep them.
test "every chute from a gate takes at least the flip time" {
  wedding = each(Wedding.all)
  for stop in wedding.layout().tangle.stops {
    if stop is :gate(gate) { expect min(gate.left.ms, gate.right.ms) >= wedding.flip_ms }
  }
}

test "in every shuffle, no two strays need opposite things within the flip time" {
  set_time_limit(120s)
  wedding = each(Wedding.all)
  for shuffle in 0..shuffle_count {
    batch = schedule(wedding, shuffle)
    rescues = batch.invitations.flat_map(invitation => {
      posted = Envelope(invitation, batch.tangle)
      is_right = arrivals_toward(:home, posted, batch.tangle)[0].cue.is_held
      arrivals_toward(:spring, posted.past_stop(batch.tangle, not is_right), batch.tangle)
    })

    expect rescues.size == batch.invitations.size
    expect not rescues.any(one => rescues.any(two => one.cue.clashes_with(two.cue, batch.flip_ms)))
  }
}
