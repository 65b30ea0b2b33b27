// A tangle and a batch that are small enough to work out by hand.
import ./batch { Batch }
import ./cues { Cue }
import ./envelope { Invitation }
import ./tangle { Chute, Gate, Spring, Tangle }

pub fn chute(to: Int, ms: Int = 1000) -> Chute { Chute { id: to, to, ms } }

// The feed takes 5 seconds, the loop takes 3, and every other chute takes 1.
//
//              gate <------.
//             /    \        \
//         heart   reversed   |
//                 /     \    |
//               sun     spring
//                          |
//                        goose
pub fn small_tangle() -> Tangle {
  Tangle.checked(chute(0, ms: 5000), [
    :gate(Gate { left: chute(1), right: chute(2), is_reversed: false }),
    :mailbox(:heart),
    :gate(Gate { left: chute(3), right: chute(4), is_reversed: true }),
    :mailbox(:sun),
    :spring(Spring { up: chute(0, ms: 3000), down: chute(5) }),
    :mailbox(:goose),
  ]) else panic("the sample isn't a tangle")
}

pub const small_post: List<Invitation> = [
  Invitation { household: :abara, posted_at: -4000 },
  Invitation { household: :endo, posted_at: -2000 },
  Invitation { household: :bloom, posted_at: -500 },
]

pub const small_cues: List<Cue> = [
  Cue { at: 1000, is_held: false },
  Cue { at: 3000, is_held: true },
  Cue { at: 4000, is_held: true },
  Cue { at: 4500, is_held: false },
]

pub fn small_batch() -> Batch {
  Batch.checked(small_tangle(), small_post, small_cues, 500) else panic("the sample isn't fair")
}
