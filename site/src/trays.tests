import ./express { express_ms }
import ./guests { Household }
import ./scheduler { schedule }
import ./weddings { Wedding }

fn households_in(round: Round, tray: Int) -> List<Household> {
  waiting_in(round, round.batch.tangle.loops()[tray]).map(envelope => envelope.invitation.household)
}

test "every tray is at least a second's travel before the first gate, even by express" {
  ordinary = each(Wedding.all).layout().tangle.loops()[each(0, 1)]
  chute = each(ordinary, Chute { ..ordinary, ms: express_ms })
  expect chute.ms - ms_before_tray(chute) >= 1000
}

test "each millisecond, an envelope either travels for a millisecond or lies in the tray" {
  set_time_limit(120s)
  var round = Round(schedule(:elopement, 0)), waited = List.filled(12, 0)
  while not round.is_over() {
    before = copy round
    round.advance(round.now + 1)
    for index, was in before.envelopes {
      if was.landed_in is not none { continue }
      is_still = households_in(before, 0).has(was.invitation.household)
      reached = ms_traveled(was, before.now) + Int(not is_still)
      waited[index] += Int(is_still)
      if was.due > round.now {
        expect ms_traveled(round.envelopes[index], round.now) == reached
      } else {
        expect reached == was.chute.ms
        expect round.envelopes[index].landed_in is not none
          or ms_traveled(round.envelopes[index], round.now) == 0
      }
    }
  }

  expect waited == round.envelopes.map(envelope => Int(envelope.wait()))
  expect waited[..2] == [0, 4063]
}

test "the next to leave is in front, even of one that was in the tray first" {
  var round = Round(schedule(:elopement, 0)), orders = List<List<Household>>()
  while round.now < 24_000 {
    round.advance(round.now + 100)
    order = households_in(round, 0).filter(household => household is :iqbal | :costa)
    if orders.last() != order { orders.push(order) }
    expect households_in(round, 1) == []
  }

  expect orders == [[], [:iqbal], [:costa, :iqbal], [:iqbal]]
}

test "an express that leaves a moment later is second in the tray" {
  var round = Round(schedule(:elopement, 0))
  orders: List<(Int, List<Household>)> = [
    (38_500, [:lopez, :bloom]),
    (39_043, [:lopez, :bloom]),
    (39_044, [:bloom]),
    (39_126, [:bloom]),
    (39_127, []),
  ]
  for (time, order) in orders {
    round.advance(time)
    expect households_in(round, 0) == order
  }
}

test "with the lever held throughout at the Castle, the right tray has 11 at its fullest" {
  var round = Round(schedule(:castle, 1)), fullest = 0
  round.set_lever(true)
  while not round.is_over() {
    round.advance(round.now + 10)
    fullest = max(fullest, households_in(round, 1).size)
  }

  expect fullest == 11
}
