// The chutes as the rules see them: what leads where, and how long it takes. Times are whole
// milliseconds, here and in the other rules.
import ./guests { Mailbox }

// These limits are far above any real tangle's, and keep sums of times from overflowing.
pub const longest_chute = 30_000
const most_stops = 100

pub type Side = left | right

// A chute leads to the stop whose index is `to`. Its id only tells the drawing which one it is.
pub data Chute { id: Int, to: Int, ms: Int } where 0 < ms <= longest_chute

pub data Gate { left: Chute, right: Chute, is_reversed: Bool }

// A spring throws each envelope up its loop once, and lets one that has had its second chance fall
// through. Otherwise an envelope could circle for ever.
pub data Spring { up: Chute, down: Chute }

pub type Stop = gate(Gate) | spring(Spring) | mailbox(Mailbox)

pub fn Gate.side(self, is_held: Bool) -> Side {
  if is_held == @is_reversed { :left } else { :right }
}

pub fn Gate.open_chute(self, is_held: Bool) -> Chute {
  match @side(is_held) {
    :left => @left
    :right => @right
  }
}

pub proof fn the_lever_throws_every_gate(gate: Gate) {
  claim if not gate.is_reversed { gate.side(false) == :left and gate.side(true) == :right }
  claim if gate.is_reversed { gate.side(false) == :right and gate.side(true) == :left }
}

// Every chute leads to a stop further down the list, except for a loop, which goes back to the
// first gate.
pub type Tangle { pub readonly feed: Chute, pub readonly stops: List<Stop> }
  claim 0 <= @feed.to < @stops.size <= most_stops
  claim every index in 0..@stops.size { leads_down(@stops[index], index, @stops.size, @feed.to) }

fn leads_down(stop: Stop, index: Int, count: Int, first_gate: Int) -> Bool {
  match stop {
    :gate(gate) => index < gate.left.to < count and index < gate.right.to < count
    :spring(spring) => spring.up.to == first_gate and index < spring.down.to < count
    :mailbox(_) => true
  }
}

// Returns none if a chute leads nowhere, or leads back up without a spring, or if a loop misses
// the first gate.
pub fn Tangle.checked(feed: Chute, take stops: List<Stop>) -> Tangle? {
  claim if result is some(tangle) { tangle.feed == feed and tangle.stops == stops }

  if not (0 <= feed.to < stops.size <= most_stops) { return none }
  for index, stop in stops {
    if not leads_down(stop, index, stops.size, feed.to) { return none }
  }

  Tangle { feed, stops }
}

pub fn Tangle.loops(self) -> List<Chute> {
  @stops.filter_map(stop => if stop is :spring(spring) { some(spring.up) } else { none })
}

// At the ordinary speed, no envelope gets from this stop to a mailbox in less time.
pub spec fn Tangle.least_fall(self, index: Int) -> Int {
  require 0 <= index < @stops.size
  claim 0 <= result <= (@stops.size - index) * longest_chute
  decreases @stops.size - index

  match @stops[index] {
    :gate(gate) =>
      min(gate.left.ms + @least_fall(gate.left.to), gate.right.ms + @least_fall(gate.right.to))
    :spring(spring) => min(spring.up.ms, spring.down.ms + @least_fall(spring.down.to))
    :mailbox(_) => 0
  }
}

// Every envelope is in flight for at least this long, whatever the lever does.
pub fn Tangle.shortest_trip(self) -> Int {
  claim result == @feed.ms + @least_fall(@feed.to)

  @feed.ms + @shortest_from(@feed.to)
}

fn Tangle.shortest_from(self, index: Int) -> Int {
  require 0 <= index < @stops.size
  claim result == @least_fall(index)
  claim terminates
  decreases @stops.size - index

  match @stops[index] {
    :gate(gate) => min(
      gate.left.ms + @shortest_from(gate.left.to),
      gate.right.ms + @shortest_from(gate.right.to),
    )
    :spring(spring) => min(spring.up.ms, spring.down.ms + @shortest_from(spring.down.to))
    :mailbox(_) => 0
  }
}
