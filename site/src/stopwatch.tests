fn frame(edit watch: Stopwatch, stamp: F64) -> Int {
  now = watch.run_to(stamp)
  watch.note_frame()
  now
}

test "it counts fractions, but not old stamps, stalls or pauses" {
  var watch = Stopwatch()
  expect [500.0, 516.5, 533.0].map(stamp => frame(edit watch, stamp)) == [0, 16, 33]
  expect [520.0, 543.0, 9000.0].map(stamp => frame(edit watch, stamp)) == [33, 43, 143]
  watch.stop()
  expect [9050.0, 9060.0].map(stamp => frame(edit watch, stamp)) == [143, 153]
}

test "the events between two frames share one tenth of a second" {
  var watch = Stopwatch()
  expect frame(edit watch, 500.0) == 0
  expect [560.0, 620.0, 680.0].map(stamp => watch.run_to(stamp)) == [60, 100, 100]
  expect [700.0, 716.0].map(stamp => frame(edit watch, stamp)) == [100, 116]
}
