import ./envelope { Invitation }
import ./guests { Household, Mailbox }
import ./round { Round }
import ./routes { arrivals_toward }
import ./samples { chute }
import ./scheduler { Shuffle, schedule }
import ./slips { last_landing, turns_given }
import ./tangle { Gate, Tangle }
import ./weddings { Wedding }

// A whole round again, straight from the rules' words: it tries each turn a millisecond at a time,
// and finds each way home from the tangle. It returns each envelope's turn, its mailbox and when it
// landed.
fn played_by_hand(batch: Batch, flips: [Int]) -> List<(Int?, Mailbox?, Int)> {
  (tangle, count) = (batch.tangle, batch.invitations.size)
  var stops = List.filled(count, tangle.feed.to)
  first_arrivals = batch.invitations.map(one => one.posted_at + tangle.feed.ms)
  var dues = copy first_arrivals
  var turns = List<Int?>.filled(count, none), landings = List<Mailbox?>.filled(count, none)
  var arrivals = copy dues, cues = copy batch.cues, now = 0
  while landings.has(none) {
    now = dues.filter(due => due > now).min() else panic("one is stuck")
    is_held = flips.count(flip => flip < now) % 2 == 1
    for index, invitation in batch.invitations {
      if dues[index] != now { continue }
      next = match tangle.stops[stops[index]] {
        :mailbox(mailbox) => {
          landings[index] = mailbox
          continue
        }
        :gate(gate) => if is_held != gate.is_reversed { gate.right } else { gate.left }
        :spring(spring) => if turns[index] is none { spring.up } else { spring.down }
      }

      (stops[index], dues[index]) = (next.to, now + next.ms)
      if next.to != tangle.feed.to { continue }
      if first_arrivals.all(arrival => arrival <= now) { dues[index] = now + 3000 }
      at_gate = Envelope(Invitation { ..invitation, posted_at: i32(-tangle.feed.ms) }, tangle)
      way = arrivals_toward(:home, at_gate, tangle).map(arrival => arrival.cue)
      while not is_fair_by_hand(dues[index], way, arrivals, cues, batch.flip_ms) {
        dues[index] += 1
      }

      turns[index] = dues[index]
      arrivals.push(dues[index])
      for one in way {
        cues.push(Cue { at: dues[index] + one.at, is_held: one.is_held })
      }
    }
  }

  List.filled_by(count, index => (turns[index], landings[index], dues[index]))
}

fn is_fair_by_hand(turn: Int, way: [Cue], arrivals: [Int], cues: [Cue], flip_ms: Int) -> Bool {
  arrivals.all(other => turn >= other + flip_ms or turn <= other - flip_ms)
    and way.all(
      mine => cues.all(
        cue => cue.is_held == mine.is_held or (turn + mine.at - cue.at).abs() >= flip_ms
      )
    )
}

type Pause = Int where 0 <= it <= 6000
type Frame = Int where 5 <= it <= 20_000

test "any flips give the turns and landings that the rule's words do, at any frame rate" (
  wedding: Wedding,
  shuffle: Shuffle,
  pauses: List<Pause>,
  frame: Frame,
) {
  set_time_limit(120s)
  var round = Round(schedule(wedding, shuffle)), flips = List<Int>()
  for pause in pauses {
    flip = round.now + pause
    while round.now < flip { round.advance(min(round.now + frame, flip)) }
    round.set_lever(not round.is_held)
    flips.push(flip)
  }

  while not round.is_over() { round.advance(round.now + frame) }

  expect round.envelopes.map(one => (one.turn?.at, one.landed_in, one.due))
    == played_by_hand(round.batch, flips)
}

test "with the lever left alone, each gets one turn, however the clock is moved on" {
  frame = each(1, 16, 60_000)
  var round = Round(schedule(:elopement, 0))
  while not round.is_over() { round.advance(round.now + frame) }

  expect turns_given(round) == [
    (:joyce, 14_137),
    (:doyle, 21_800),
    (:costa, 25_120),
    (:iqbal, 28_440),
    (:abara, 32_455),
    (:endo, 34_655),
    (:kim, 37_946),
    (:gupta, 38_746),
    (:haas, 39_546),
    (:bloom, 40_657),
    (:lopez, 43_148),
    (:finch, 43_948),
  ]
  expect round.post_in(:goose).size == 12 and last_landing(round) == 49_771
  expect round.envelopes.map(one => (one.turn?.at, one.landed_in, one.due))
    == played_by_hand(round.batch, [])
}

test "with the lever held throughout at the Castle, the goat gets all 24" {
  var round = Round(schedule(:castle, 1))
  round.set_lever(true)
  round.advance(100_000)
  expect round.post_in(:goat).size == 24 and last_landing(round) == 75_375
}

// Abara's misses the second gate and Bloom's the first, which brings both to a spring at 3000.
test "of two that reach springs in the same millisecond, the one posted first has the first turn" {
  spring = Spring { up: chute(0, ms: 3000), down: chute(5) }
  tangle = Tangle.checked(chute(0, ms: 5000), [
    :gate(Gate { left: chute(1), right: chute(2, ms: 500), is_reversed: false }),
    :gate(Gate { left: chute(4), right: chute(3), is_reversed: false }),
    :spring(spring),
    :spring(spring),
    :mailbox(:heart),
    :mailbox(:goose),
  ]) else panic("not a tangle")
  post = [(Household.abara, -4000), (:bloom, -2500), (:costa, -1000)].map(
    ((household, time)) => Invitation { household, posted_at: i32(time) }
  )
  cues = [1000, 2000, 2500, 3500, 4000, 5000].map(at => Cue { at, is_held: false })
  var round = Round(Batch.checked(tangle, post, cues, 500) else panic("unfair"))
  round.advance(1000)
  round.set_lever(true)
  round.advance(3000)
  expect turns_given(round) == [(:abara, 6000), (:bloom, 6500)]
}
