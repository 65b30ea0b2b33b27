import ./express
import ./guests { Household, Mailbox }
import ./round { Round }
import ./routes { arrivals_toward }
import ./samples { chute }
import ./scheduler { Shuffle, schedule, shuffle_count }
import ./slips { envelope_for, landing, last_landing, played, turns_given }
import ./tangle { Gate, Spring, Tangle }
import ./weddings { Wedding }

test "an envelope passes straight through the tray if its loop ends at a fair moment" {
  round = played(schedule(:elopement, 0), [3991])
  joyce = envelope_for(round, :joyce)
  expect turns_given(round) == [(:joyce, 14_137)] and joyce.wait() == 0
  expect joyce.landed_in == :leaf and joyce.due == 20_404 and round.delivered_count() == 12
}

test "an envelope waits for its turn, and exactly the flip time is enough" {
  round = played(schedule(:elopement, 0), [7591])
  doyle = envelope_for(round, :doyle)
  expect turns_given(round) == [(:doyle, 21_800)] and doyle.wait() == 4063
  expect Envelope(envelope_for(round, :kim).invitation, round.batch.tangle).due == 21_000
  expect doyle.landed_in == :heart and doyle.due == 27_335 and round.delivered_count() == 12
}

test "a turn keeps clear of one that was given in the other loop" {
  expect turns_given(played(schedule(:elopement, 0), [20_591])) == [(:abara, 30_737)]

  round = played(schedule(:elopement, 0), [11_051, 20_591])
  expect turns_given(round) == [(:iqbal, 28_440), (:abara, 32_455)]
  expect round.delivered_count() == 12
}

test "with the lever left alone, each gets one turn, however the clock is moved on" {
  frame = each(1, 16, 60_000)
  var round = Round(schedule(:elopement, 0))
  while not round.is_over() { round.advance(round.now + frame) }

  expect turns_given(round) == [
    (:joyce, 14_137),
    (:doyle, 21_800),
    (:costa, 25_120),
    (:iqbal, 28_440),
    (:abara, 32_455),
    (:endo, 34_655),
    (:kim, 37_946),
    (:gupta, 38_746),
    (:haas, 39_546),
    (:bloom, 40_657),
    (:lopez, 43_148),
    (:finch, 43_948),
  ]
  expect round.post_in(:goose).size == 12 and last_landing(round) == 49_771
  expect round.envelopes.map(one => (one.turn?.at, one.landed_in, one.due))
    == played_by_hand(round.batch, [])
}

test "a perfect run gives no turns, and ends when it always did" {
  var round = Round(schedule(:elopement, 0))
  round.play_perfectly(60_000)
  expect turns_given(round) == [] and last_landing(round) == 40_111
}

test "with the lever held throughout at the Castle, the goat gets all 24" {
  var round = Round(schedule(:castle, 1))
  round.set_lever(true)
  round.advance(100_000)
  expect round.post_in(:goat).size == 24 and last_landing(round) == 75_375
}

test "with the lever never moved, no envelope in any shuffle waits as long as a minute" {
  set_time_limit(120s)
  wedding = each(Wedding.all)
  is_held = each(false, true)
  for shuffle in 0..shuffle_count {
    var round = Round(schedule(wedding, shuffle))
    round.set_lever(is_held)
    round.advance(120_000)
    expect round.is_over() and round.envelopes.all(one => one.wait() < 60_000)
  }
}

// Abara's misses the second gate and Bloom's the first, which brings both to a spring at 3000.
test "of two that reach springs in the same millisecond, the one posted first has the first turn" {
  spring = Spring { up: chute(0, ms: 3000), down: chute(5) }
  tangle = Tangle.checked(chute(0, ms: 5000), [
    :gate(Gate { left: chute(1), right: chute(2, ms: 500), is_reversed: false }),
    :gate(Gate { left: chute(4), right: chute(3), is_reversed: false }),
    :spring(spring),
    :spring(spring),
    :mailbox(:heart),
    :mailbox(:goose),
  ]) else panic("not a tangle")
  post = [(Household.abara, -4000), (:bloom, -2500), (:costa, -1000)].map(
    ((household, time)) => Invitation { household, posted_at: i32(time) }
  )
  cues = [1000, 2000, 2500, 3500, 4000, 5000].map(at => Cue { at, is_held: false })
  var round = Round(Batch.checked(tangle, post, cues, 500) else panic("unfair"))
  round.advance(1000)
  round.set_lever(true)
  round.advance(3000)
  expect turns_given(round) == [(:abara, 6000), (:bloom, 6500)]
}

test "a late stray is back 3000 ms after its spring, and goes on at the ordinary speed" {
  round = played(schedule(:elopement, 0), [36_346])
  expect express.opens_at(round.batch) == 33_855 and turns_given(round) == [(:finch, 41_445)]
  expect landing(round, :finch) == (:sun, 47_701) and round.delivered_count() == 12
}

test "an express isn't thrown up a second time" {
  round = played(schedule(:elopement, 0), [36_346, 43_936])
  expect turns_given(round) == [(:finch, 41_445)]
  expect landing(round, :finch) == (:goat, 47_268) and round.delivered_count() == 11
}

test "an express takes the same time in either loop" {
  round = played(schedule(:elopement, 0), [34_146, 36_346])
  expect turns_given(round) == [(:bloom, 39_245), (:finch, 41_445)]
  expect landing(round, :bloom) == (:heart, 44_780) and landing(round, :finch) == (:sun, 47_701)
  expect round.delivered_count() == 12
}

test "an express overtakes an envelope that was thrown up earlier, which keeps its turn" {
  round = played(schedule(:elopement, 0), [30_131, 31_655])
  expect turns_given(round) == [(:bloom, 39_245), (:lopez, 40_277)]
  expect landing(round, :bloom) == (:heart, 44_780) and landing(round, :lopez) == (:leaf, 46_544)
}

test "a stray that reaches its spring 7 ms before the service opens goes the slow way" {
  round = played(schedule(:royal, 24), [44_233])
  rossi = envelope_for(round, :rossi)
  expect express.opens_at(round.batch) == 46_095 and turns_given(round) == [(:rossi, 51_620)]
  expect rossi.is_delivered() and rossi.due == 57_321
}

test "a stray that slips before the service opens goes by express if it reaches its spring after" {
  round = played(schedule(:village, 8), [40_277])
  expect express.opens_at(round.batch) == 42_341 and turns_given(round) == [(:endo, 45_355)]
  expect landing(round, :endo) == (:sun, 51_084)
}

// Abara's misses the only gate, and reaches the spring at 4000.
test "the service is open in the very millisecond that the last invitation reaches the first gate" {
  (last_arrives, turn) = each((4000, 7000), (4001, 12_000))
  tangle = Tangle.checked(chute(0, ms: 5000), [
    :gate(Gate { left: chute(1), right: chute(2, ms: 3000), is_reversed: false }),
    :mailbox(:heart),
    :spring(Spring { up: chute(0, ms: 8000), down: chute(3) }),
    :mailbox(:goose),
  ]) else panic("not a tangle")
  arrivals = [(Household.abara, 1000), (:bloom, 2500), (Household.costa, last_arrives)]
  post = arrivals.map(((household, at)) => Invitation { household, posted_at: i32(at - 5000) })
  cues = arrivals.map(((_, at)) => Cue { at, is_held: false })
  round = played(Batch.checked(tangle, post, cues, 500) else panic("unfair"), [1000])
  expect turns_given(round) == [(:abara, turn)]
}

// Haas's reaches the spring at 33905. At 36905 it would need the lever held, only 559 ms after
// Finch's needs it let go.
test "an express that would leave too little time for a flip waits for its first fair moment" {
  round = played(schedule(:elopement, 0), [31_806])
  expect turns_given(round) == [(:haas, 36_346 + 800)] and envelope_for(round, :haas).wait() == 241
  expect round.delivered_count() == 12
}

// The rule again, straight from its words: it tries a millisecond at a time, and finds each way
// home from the tangle. It returns each envelope's turn, its mailbox and when it landed.
fn played_by_hand(batch: Batch, flips: [Int]) -> List<(Int?, Mailbox?, Int)> {
  (tangle, count) = (batch.tangle, batch.invitations.size)
  var stops = List.filled(count, tangle.feed.to)
  first_arrivals = batch.invitations.map(one => one.posted_at + tangle.feed.ms)
  var dues = copy first_arrivals
  var turns = List<Int?>.filled(count, none), landings = List<Mailbox?>.filled(count, none)
  var arrivals = copy dues, cues = copy batch.cues, now = 0
  while landings.has(none) {
    now = dues.filter(due => due > now).min() else panic("one is stuck")
    is_held = flips.count(flip => flip < now) % 2 == 1
    for index, invitation in batch.invitations {
      if dues[index] != now { continue }
      next = match tangle.stops[stops[index]] {
        :mailbox(mailbox) => {
          landings[index] = mailbox
          continue
        }
        :gate(gate) => if is_held != gate.is_reversed { gate.right } else { gate.left }
        :spring(spring) => if turns[index] is none { spring.up } else { spring.down }
      }

      (stops[index], dues[index]) = (next.to, now + next.ms)
      if next.to != tangle.feed.to { continue }
      if first_arrivals.all(arrival => arrival <= now) { dues[index] = now + 3000 }
      at_gate = Envelope(Invitation { ..invitation, posted_at: i32(-tangle.feed.ms) }, tangle)
      way = arrivals_toward(:home, at_gate, tangle).map(arrival => arrival.cue)
      while not is_fair_by_hand(dues[index], way, arrivals, cues, batch.flip_ms) {
        dues[index] += 1
      }

      turns[index] = dues[index]
      arrivals.push(dues[index])
      for one in way {
        cues.push(Cue { at: dues[index] + one.at, is_held: one.is_held })
      }
    }
  }

  List.filled_by(count, index => (turns[index], landings[index], dues[index]))
}

fn is_fair_by_hand(turn: Int, way: [Cue], arrivals: [Int], cues: [Cue], flip_ms: Int) -> Bool {
  arrivals.all(other => turn >= other + flip_ms or turn <= other - flip_ms)
    and way.all(
      mine => cues.all(
        cue => cue.is_held == mine.is_held or (turn + mine.at - cue.at).abs() >= flip_ms
      )
    )
}

type Pause = Int where 0 <= it <= 6000
type Frame = Int where 5 <= it <= 20_000

test "any flips give the turns and landings that the rule's words do, at any frame rate" (
  wedding: Wedding,
  shuffle: Shuffle,
  pauses: List<Pause>,
  frame: Frame,
) {
  set_time_limit(120s)
  var round = Round(schedule(wedding, shuffle)), flips = List<Int>()
  for pause in pauses {
    flip = round.now + pause
    while round.now < flip { round.advance(min(round.now + frame, flip)) }
    round.set_lever(not round.is_held)
    flips.push(flip)
  }

  while not round.is_over() { round.advance(round.now + frame) }

  expect round.envelopes.map(one => (one.turn?.at, one.landed_in, one.due))
    == played_by_hand(round.batch, flips)
}
