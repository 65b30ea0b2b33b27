import ./samples { chute, small_tangle }

fn one_gate(left: Int, right: Int) -> Tangle? {
  gate = Gate { left: chute(left), right: chute(right), is_reversed: false }
  Tangle.checked(chute(0), [:gate(gate), :mailbox(:heart), :mailbox(:sun)])
}

test "a chute can't lead nowhere, or back up without a spring" {
  expect one_gate(1, 2) is not none
  expect one_gate(1, 3) is none
  expect one_gate(0, 2) is none
  expect Tangle.checked(chute(0), []) is none
}

test "a loop has to lead back to the first gate" {
  back_to = each(0, 2)
  var stops = copy small_tangle().stops
  stops[4] = :spring(Spring { up: chute(back_to), down: chute(5) })
  expect (Tangle.checked(chute(0), stops) is not none) == (back_to == 0)
}

expect small_tangle().shortest_trip() == 6000
