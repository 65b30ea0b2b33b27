import ./round { Round }

// The flips of a player who aims for the middle of the time that each one is allowed.
fn middle_flips(batch: Batch) -> List<Int> {
  var flips = List<Int>(), last = Cue { at: 0, is_held: false }
  for cue in batch.cues.sorted_by(cue => cue.at) {
    if cue.is_held != last.is_held { flips.push((last.at + cue.at) / 2) }
    last = cue
  }

  flips
}

test "every shuffle can be won by a person who is nearly a fifth of a second out on every flip" {
  set_time_limit(120s)
  wedding = each(Wedding.all)
  var rng = random.new(1)
  for shuffle in 0..shuffle_count {
    var round = Round(schedule(wedding, shuffle))
    flips = middle_flips(round.batch)
    for index, flip in flips {
      expect index == 0 or flip - flips[index - 1] >= wedding.flip_ms
      round.advance(flip + (if rng.chance(0.5) { 199 } else { -199 }))
      round.set_lever(not round.is_held)
    }

    round.advance(round.now + 20_000)
    expect round.delivered_count() == [12, 16, 20, 24, 24][Int(wedding)]
  }
}

test "every shuffle invites the whole wedding, and its perfect run has no loop and no idle cue" {
  set_time_limit(120s)
  wedding = each(Wedding.all)
  invited = Household.all[..[12, 16, 20, 24, 24][Int(wedding)]]
  for shuffle in 0..shuffle_count {
    var round = Round(schedule(wedding, shuffle))
    households = round.batch.invitations.map(invitation => invitation.household)
    expect households.sorted_by(household => Int(household)) == invited

    for cue in round.batch.cues.sorted_by(cue => cue.at) {
      round.play_perfectly(cue.at - 1)
      expect round.envelopes.any(
        one => one.due == cue.at and round.batch.tangle.stops[one.chute.to] is :gate(_)
      )
    }

    round.play_perfectly(75_000)
    expect round.envelopes.all(envelope => envelope.is_delivered() and not envelope.has_looped())
  }
}

// This isn't left to `Batch.checked`, since the search could then hide a wedding's flat pace by
// trying again until a batch scraped through.
test "every shuffle quickens enough: its last four gaps average at most 9/10 of its first three" {
  set_time_limit(120s)
  wedding = each(Wedding.all)
  for shuffle in 0..shuffle_count {
    times = schedule(wedding, shuffle).invitations.map(invitation => Int(invitation.posted_at))
    first_three = times[3] - times[0]
    last_four = times[times.size - 1] - times[times.size - 5]
    expect 10 * 3 * last_four <= 9 * 4 * first_three
  }
}

test "a player who flips at random always has three in flight, and sees them all land" {
  set_time_limit(120s)
  wedding = each(Wedding.all)
  shuffle = each(0..4)
  var rng = random.new(shuffle), round = Round(schedule(wedding, shuffle))
  last_posted = round.batch.invitations[round.envelopes.size - 1].posted_at
  while not round.is_over() {
    expect round.now > last_posted or round.in_flight().size >= 3
    expect round.now < last_posted + 35_000
    round.set_lever(rng.chance(0.5))
    round.advance(round.now + rng.below(600))
  }
}

test "shuffles differ" {
  expect schedule(:elopement, 0).invitations != schedule(:elopement, 1).invitations
}
