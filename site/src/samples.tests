// A tangle that's small enough to work out by hand.
import ./tangle { Chute, Gate, Spring, Tangle }

pub fn chute(to: Int, ms: Int = 1000) -> Chute { Chute { id: to, to, ms } }

// The feed takes 5 seconds, the loop takes 3, and every other chute takes 1.
//
//              gate <------.
//             /    \        \
//         heart   reversed   |
//                 /     \    |
//               sun     spring
//                          |
//                        goose
pub fn small_tangle() -> Tangle {
  Tangle.checked(chute(0, ms: 5000), [
    :gate(Gate { left: chute(1), right: chute(2), is_reversed: false }),
    :mailbox(:heart),
    :gate(Gate { left: chute(3), right: chute(4), is_reversed: true }),
    :mailbox(:sun),
    :spring(Spring { up: chute(0, ms: 3000), down: chute(5) }),
    :mailbox(:goose),
  ]) else panic("the sample isn't a tangle")
}
