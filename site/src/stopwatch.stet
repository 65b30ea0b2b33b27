// Turns the browser's time stamps into a round's time. It counts in microseconds, since a frame
// isn't a whole number of milliseconds.

// If the page stalls, the envelopes wait for it, so that none passes a gate unseen.
const longest_unseen = 100_000

pub type Stopwatch { elapsed: Int = 0, at_last_frame: Int = 0, last_stamp: Int? = none }
  // It's never more than a tenth of a second past the last frame, however many events come.
  claim 0 <= @at_last_frame <= @elapsed <= @at_last_frame + 100_000

pub fn Stopwatch.new() -> Stopwatch { Stopwatch {} }

// Returns the whole milliseconds that it has run. An event's stamp can be older than the latest
// frame's, and time doesn't go back for that.
pub fn Stopwatch.run_to(edit self, stamp: F64) -> Int {
  claim result == @elapsed / 1000 and @at_last_frame == old @at_last_frame
  claim @elapsed >= old @elapsed

  // Time that passes while it's stopped doesn't count.
  claim if old @last_stamp is none { @elapsed == old @elapsed }

  time = (stamp * 1000.0).round().to_int() else panic("a time stamp isn't a number")
  last = @last_stamp else time
  @elapsed = min(@elapsed + max(time - last, 0), @at_last_frame + longest_unseen)
  @last_stamp = max(time, last)
  @elapsed / 1000
}

// The player has now seen all that has happened so far.
pub fn Stopwatch.note_frame(edit self) {
  claim identical(self, Stopwatch { ..old self, at_last_frame: old @elapsed })

  @at_last_frame = @elapsed
}

pub fn Stopwatch.stop(edit self) {
  claim identical(self, Stopwatch { ..old self, last_stamp: none })

  @last_stamp = none
}
