// Turns the browser's time stamps into a round's time.

// If the page stalls, the envelopes wait for it, so that none passes a gate unseen.
const longest_step = 100.0

pub data Stopwatch { elapsed: F64 = 0.0, last_stamp: F64? = none }

// Returns the whole milliseconds that it has run. An event's stamp can be older than the latest
// frame's, and time doesn't go back for that.
pub fn Stopwatch.run_to(edit self, stamp: F64) -> Int {
  last = @last_stamp else stamp
  @elapsed += (stamp - last).clamp(0.0, longest_step)
  @last_stamp = max(stamp, last)
  @elapsed.floor().to_int() else panic("a time stamp isn't a number")
}

pub fn Stopwatch.stop(edit self) { @last_stamp = none }

test "it counts fractions, but not old stamps, stalls or pauses" {
  var watch = Stopwatch {}
  expect [500.0, 516.5, 533.0].map(stamp => watch.run_to(stamp)) == [0, 16, 33]
  expect [520.0, 543.0, 9000.0].map(stamp => watch.run_to(stamp)) == [33, 43, 143]
  watch.stop()
  expect [9050.0, 9060.0].map(stamp => watch.run_to(stamp)) == [143, 153]
}
