import ./round { Round }
import ./scheduler { schedule, shuffle_count }
import ./slips { envelope_for, last_landing, played, turns_given }
import ./weddings { Wedding }

test "an envelope passes straight through the tray if its loop ends at a fair moment" {
  round = played(schedule(:elopement, 0), [3991])
  joyce = envelope_for(round, :joyce)
  expect turns_given(round) == [(:joyce, 14_137)] and joyce.wait() == 0
  expect joyce.landed_in == :leaf and joyce.due == 20_404 and round.delivered_count() == 12
}

test "an envelope waits for its turn, and exactly the flip time is enough" {
  round = played(schedule(:elopement, 0), [7591])
  doyle = envelope_for(round, :doyle)
  expect turns_given(round) == [(:doyle, 21_800)] and doyle.wait() == 4063
  expect Envelope(envelope_for(round, :kim).invitation, round.batch.tangle).due == 21_000
  expect doyle.landed_in == :heart and doyle.due == 27_335 and round.delivered_count() == 12
}

test "a turn keeps clear of one that was given in the other loop" {
  expect turns_given(played(schedule(:elopement, 0), [20_591])) == [(:abara, 30_737)]

  round = played(schedule(:elopement, 0), [11_051, 20_591])
  expect turns_given(round) == [(:iqbal, 28_440), (:abara, 32_455)]
  expect round.delivered_count() == 12
}

test "a perfect run gives no turns, and its last envelope lands at 40111" {
  var round = Round(schedule(:elopement, 0))
  round.play_perfectly(60_000)
  expect turns_given(round) == [] and last_landing(round) == 40_111
}

test "with the lever never moved, no envelope in any shuffle waits as long as a minute" {
  set_time_limit(120s)
  wedding = each(Wedding.all)
  is_held = each(false, true)
  for shuffle in 0..shuffle_count {
    var round = Round(schedule(wedding, shuffle))
    round.set_lever(is_held)
    round.advance(120_000)
    expect round.is_over() and round.envelopes.all(one => one.wait() < 60_000)
  }
}
