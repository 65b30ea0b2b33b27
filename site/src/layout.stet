// Turns a sketch of gates and mailboxes into a tangle for the rules, and curves for the picture.
// A chute's time comes from its curve's length, so the two can't disagree.
import ./curve { Curve, Point }
import ./guests { Mailbox }
import ./tangle { Chute, Gate, Side, Spring, Stop, Tangle }

pub const width = 760.0
pub const height = 820.0

pub const slot = Point(64, 42)
pub const first_gate = Point(380, 255)
const mailbox_y = 722.0

pub type Sketch =
  | gate(at: Point, is_reversed: Bool, left: Sketch, right: Sketch)
  | spring(Side)
  | mailbox(Mailbox, x: F64)

pub data Layout {
  tangle: Tangle,
  // Where each stop is, by its index.
  places: List<Point>,
  // The line of each chute, by its id.
  curves: List<Curve>,
}

// Envelopes fall at `speed` units a second.
pub fn Layout.new(sketch: Sketch, speed: F64) -> Layout {
  var builder = Builder { speed }
  top = builder.add_stop(sketch)
  feed = builder.add_chute(top, feed_corners)
  tangle = Tangle.checked(feed, builder.stops) else panic("a sketch always leads downward")
  Layout { tangle, places: builder.places, curves: builder.curves }
}

const feed_corners: List<Point> = [
  slot,
  Point(580, 42),
  Point(690, 42),
  Point(690, 108),
  Point(580, 108),
  Point(460, 108),
  Point(380, 108),
  Point(380, 190),
  first_gate,
]

// The loop on the right is this one's mirror image.
const left_loop: List<Point> = [
  Point(104, 610),
  Point(34, 610),
  Point(34, 530),
  Point(34, 270),
  Point(34, 174),
  Point(130, 174),
  Point(300, 174),
  Point(380, 174),
  first_gate,
]

fn loop_corners(side: Side) -> List<Point> {
  left_loop.map(point => if side == :left { point } else { Point(width - point.x, point.y) })
}

fn Sketch.place(self) -> Point {
  match self {
    :gate(at, _, _, _) => at
    :spring(side) => loop_corners(side)[0]
    :mailbox(_, x) => Point(x, mailbox_y)
  }
}

table below_spring(side: Side) -> Sketch {
  :left  => :mailbox(:goose, 48)
  :right => :mailbox(:goat, 712)
}

type Builder {
  speed: F64,
  stops: List<Stop> = [],
  places: List<Point> = [],
  curves: List<Curve> = [],
}

// Adds a stop and all that's below it, and returns the stop's index.
fn Builder.add_stop(edit self, sketch: Sketch) -> Int {
  index = @stops.size
  here = sketch.place()
  @places.push(here)

  // This holds the stop's place in the list, ahead of those that it leads to.
  @stops.push(:mailbox(:goose))
  stop: Stop = match sketch {
    :gate(_, is_reversed, left, right) =>
      :gate(Gate { left: @add_branch(here, left), right: @add_branch(here, right), is_reversed })
    :spring(side) => :spring(Spring {
      up: @add_chute(0, loop_corners(side)),
      down: @add_branch(here, below_spring(side)),
    })
    :mailbox(mailbox, _) => :mailbox(mailbox)
  }

  @stops[index] = stop
  index
}

// A branch sets off at a slant, and comes into the next stop from above.
fn Builder.add_branch(edit self, from: Point, below: Sketch) -> Chute {
  to = @add_stop(below)
  end = below.place()
  bend = min((end.y - from.y) * 0.45, 60.0)
  slant = Point(((end.x - from.x) * 0.9).clamp(-62.0, 62.0), bend * 0.8)
  @add_chute(to, [from, from + slant, end - Point(0, bend), end])
}

fn Builder.add_chute(edit self, to: Int, corners: [Point]) -> Chute {
  curve = Curve(corners)
  ms = (curve.length() / @speed * 1000.0).round().to_int() else panic("the speed is zero")
  @curves.push(curve)
  Chute { id: @curves.size - 1, to, ms }
}
