import ./guests { Household }
import ./samples { small_cues, small_post, small_tangle }

fn is_accepted(invitations: [Invitation], cues: [Cue], flip_ms: FlipTime = 500) -> Bool {
  Batch.checked(small_tangle(), invitations, cues, flip_ms) is not none
}

// Adds invitations for Sun Terrace, with the cues that take them there.
fn is_accepted_with(more: [(Household, i32)]) -> Bool {
  var invitations = copy small_post, cues = copy small_cues
  for (household, posted_at) in more {
    invitations.push(Invitation { household, posted_at })
    cues.push(Cue { at: posted_at + 5000, is_held: true })
    cues.push(Cue { at: posted_at + 6000, is_held: true })
  }

  is_accepted(invitations, cues)
}

test "a batch is refused if a flip gets a millisecond too little" {
  expect is_accepted(small_post, small_cues, flip_ms: 500)
  expect not is_accepted(small_post, small_cues, flip_ms: 501)
}

test "a batch is refused if a cue is wrong or missing" {
  index = each(0..4)
  var changed = copy small_cues
  changed[index].is_held = not changed[index].is_held
  expect not is_accepted(small_post, changed)
  _ = changed.remove(index)
  expect not is_accepted(small_post, changed)
}

test "a batch is refused if its cues take an envelope round a loop" {
  var looping = copy small_cues
  looping[2].is_held = false
  looping.extend([Cue { at: 8000, is_held: true }, Cue { at: 9000, is_held: true }])
  expect not is_accepted(small_post, looping)
}

test "a batch doesn't quicken unless its last four gaps take less time than the four before" {
  last = each(7999, 8000)
  times = [-1500, 0, 500, 2000, 3000, 4000, 5500, 6000, 7000, last]
  invitations = times.map(time => Invitation { household: :abara, posted_at: i32(time) })
  expect keeps_quickening(invitations) == (last == 7999)
}

test "a batch doesn't quicken if it slows down after its first three gaps" {
  last = each(6999, 7000)
  times = [0, 1000, 2000, 3000, 4000, 5000, 6000, last]
  invitations = times.map(time => Invitation { household: :abara, posted_at: i32(time) })
  expect keeps_quickening(invitations) == (last == 6999)
}

test "a batch is refused if it invites a household twice" {
  expect is_accepted_with([(:finch, 1000)])
  expect not is_accepted_with([(:endo, 1000)])
}

test "a batch is refused if too few are in flight" {
  expect not is_accepted(small_post[..2], small_cues)

  late = small_post.map(one => Invitation { ..one, posted_at: one.posted_at + 501 })
  expect not is_accepted(late, small_cues.map(cue => Cue { ..cue, at: cue.at + 501 }))
}
