import ./samples { chute, small_tangle }

fn one_gate(left: Int, right: Int) -> Tangle? {
  gate = Gate { left: chute(left), right: chute(right), is_reversed: false }
  Tangle.checked(chute(0), [:gate(gate), :mailbox(:heart), :mailbox(:sun)])
}

test "a chute can't lead nowhere, or back up without a spring" {
  expect one_gate(1, 2) is not none
  expect one_gate(1, 3) is none
  expect one_gate(0, 2) is none
  expect Tangle.checked(chute(0), []) is none
}

expect small_tangle().shortest_trip() == 6000
