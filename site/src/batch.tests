import ./guests { Household }
import ./samples { small_cues, small_post, small_tangle }

fn is_accepted(invitations: [Invitation], cues: [Cue], flip_ms: FlipTime = 500) -> Bool {
  Batch.checked(small_tangle(), invitations, cues, flip_ms) is not none
}

// Adds an invitation for Heart House, with the cue that takes it there.
fn is_accepted_with(household: Household, posted_at: i32) -> Bool {
  cue = Cue { at: posted_at + 5000, is_held: false }
  is_accepted(small_post + [Invitation { household, posted_at }], small_cues + [cue])
}

test "a batch is refused if a flip gets a millisecond too little" {
  expect is_accepted(small_post, small_cues, flip_ms: 500)
  expect not is_accepted(small_post, small_cues, flip_ms: 501)
}

test "a batch is refused if a cue is wrong or missing" {
  index = each(0..4)
  var changed = copy small_cues
  changed[index].is_held = not changed[index].is_held
  expect not is_accepted(small_post, changed)
  _ = changed.remove(index)
  expect not is_accepted(small_post, changed)
}

test "a batch is refused if it stops quickening, or invites a household twice" {
  expect is_accepted_with(:costa, 999)
  expect not is_accepted_with(:costa, 1000)
  expect not is_accepted_with(:abara, 999)
}

test "a batch is refused if too few are in flight" {
  expect not is_accepted(small_post[..2], small_cues)

  late = small_post.map(one => Invitation { ..one, posted_at: one.posted_at + 501 })
  expect not is_accepted(late, small_cues.map(cue => Cue { ..cue, at: cue.at + 501 }))
}
