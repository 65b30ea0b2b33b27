import ./cues { Cue }
import ./envelope { Invitation }
import ./guests { Household }
import ./samples { chute }
import ./scheduler { schedule }
import ./slips { envelope_for, landing, played, turns_given }
import ./tangle { Gate, Tangle }

test "a late stray is back 3000 ms after its spring, and goes on at the ordinary speed" {
  round = played(schedule(:elopement, 0), [36_346])
  expect opens_at(round.batch) == 33_855 and turns_given(round) == [(:finch, 41_445)]
  expect landing(round, :finch) == (:sun, 47_701) and round.delivered_count() == 12
}

test "an express isn't thrown up a second time" {
  round = played(schedule(:elopement, 0), [36_346, 43_936])
  expect turns_given(round) == [(:finch, 41_445)]
  expect landing(round, :finch) == (:goat, 47_268) and round.delivered_count() == 11
}

test "an express takes the same time in either loop" {
  round = played(schedule(:elopement, 0), [34_146, 36_346])
  expect turns_given(round) == [(:bloom, 39_245), (:finch, 41_445)]
  expect landing(round, :bloom) == (:heart, 44_780) and landing(round, :finch) == (:sun, 47_701)
  expect round.delivered_count() == 12
}

test "an express overtakes an envelope that was thrown up earlier, which keeps its turn" {
  round = played(schedule(:elopement, 0), [30_131, 31_655])
  expect turns_given(round) == [(:bloom, 39_245), (:lopez, 40_277)]
  expect landing(round, :bloom) == (:heart, 44_780) and landing(round, :lopez) == (:leaf, 46_544)
}

test "a stray that reaches its spring 7 ms before the service opens goes the slow way" {
  round = played(schedule(:royal, 24), [44_233])
  rossi = envelope_for(round, :rossi)
  expect opens_at(round.batch) == 46_095 and turns_given(round) == [(:rossi, 51_620)]
  expect rossi.is_delivered() and rossi.due == 57_321
}

test "a stray that slips before the service opens goes by express if it reaches its spring after" {
  round = played(schedule(:village, 8), [40_277])
  expect opens_at(round.batch) == 42_341 and turns_given(round) == [(:endo, 45_355)]
  expect landing(round, :endo) == (:sun, 51_084)
}

// Abara's misses the only gate, and reaches the spring at 4000.
test "the service is open in the very millisecond that the last invitation reaches the first gate" {
  (last_arrives, turn) = each((4000, 7000), (4001, 12_000))
  tangle = Tangle.checked(chute(0, ms: 5000), [
    :gate(Gate { left: chute(1), right: chute(2, ms: 3000), is_reversed: false }),
    :mailbox(:heart),
    :spring(Spring { up: chute(0, ms: 8000), down: chute(3) }),
    :mailbox(:goose),
  ]) else panic("not a tangle")
  arrivals = [(Household.abara, 1000), (:bloom, 2500), (Household.costa, last_arrives)]
  post = arrivals.map(((household, at)) => Invitation { household, posted_at: i32(at - 5000) })
  cues = arrivals.map(((_, at)) => Cue { at, is_held: false })
  round = played(Batch.checked(tangle, post, cues, 500) else panic("unfair"), [1000])
  expect turns_given(round) == [(:abara, turn)]
}

// Haas's reaches the spring at 33905. At 36905 it would need the lever held, only 559 ms after
// Finch's needs it let go.
test "an express that would leave too little time for a flip waits for its first fair moment" {
  round = played(schedule(:elopement, 0), [31_806])
  expect turns_given(round) == [(:haas, 36_346 + 800)] and envelope_for(round, :haas).wait() == 241
  expect round.delivered_count() == 12
}
