import test_tabs { wait }
import ./playing { Hand, in_flight, letter, move_lever, open_game, place_of }

type FakeFrames { is_stalled: Bool = false }

FakeFrames is Frames {
  fn is_skipped(self) -> Bool { @is_stalled }
}

with test_tabs, Frames = FakeFrames {}

// The first envelope reaches the first gate at 1500 ms, and goes right if the lever is held.
test "between two frames, a flip counts a millisecond before an arrival, and not at it" {
  set_time_limit(120s)
  hand = each(Hand.all)
  ends_held = each(true, false)
  (delay, is_in_time) = each((49ms, true), (50ms, false))
  tab = open_game()
  tab.click("Start sorting")
  if not ends_held { move_lever(tab, hand, true) }
  wait(1450ms)
  first = letter(in_flight(tab)[0])

  Frames.is_stalled = true
  wait(delay)
  move_lever(tab, hand, ends_held)
  Frames.is_stalled = false
  wait(1s)
  expect (place_of(tab, first).x > 380.0) == (ends_held == is_in_time)
}

test "the envelopes wait for a stalled page, even if key presses pile up meanwhile" {
  is_tapping = each(false, true)
  tab = open_game()
  tab.click("Start sorting")
  tab.key_down("space")
  wait(1s)
  first = letter(in_flight(tab)[0])
  stalled_at = place_of(tab, first)

  Frames.is_stalled = true
  for turn in 0..40 {
    wait(50ms)
    if is_tapping { move_lever(tab, :space, turn % 2 == 1) } else { tab.key_repeat("space") }
  }

  // An envelope falls 11 units in a tenth of a second.
  Frames.is_stalled = false
  tab.key_repeat("space")
  expect 10.5 < (place_of(tab, first) - stalled_at).length() < 11.5
}
