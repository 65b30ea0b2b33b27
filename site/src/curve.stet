// The smooth lines that chutes follow, in the picture's units, with y pointing down.

pub data Point { x: F64, y: F64 }
pub Point is vector

pub fn Point.new(x: F64, y: F64) -> Point { Point { x, y } }
pub fn Point.length(self) -> F64 { (@x * @x + @y * @y).sqrt() }
pub fn Point.svg(self) -> Text { "{@x.to_fixed(1)} {@y.to_fixed(1)}" }

// `distances` says how far along the curve each point is.
pub type Curve { points: List<Point>, distances: List<F64> }

// A curve from the first corner to the last, which rounds off those in between.
pub fn Curve.new(corners: [Point]) -> Curve {
  points = cut_corners(cut_corners(cut_corners(cut_corners(corners))))
  var distances: List<F64> = [0.0]
  for index in 1..points.size {
    distances.push(distances[index - 1] + (points[index] - points[index - 1]).length())
  }

  Curve { points, distances }
}

// One round of Chaikin's algorithm, which puts two gentler corners in place of each one.
fn cut_corners(points: [Point]) -> List<Point> {
  var cut: List<Point> = [points[0]]
  for index in 1..points.size - 1 {
    cut.push(points[index] * 0.75 + points[index - 1] * 0.25)
    cut.push(points[index] * 0.75 + points[index + 1] * 0.25)
  }

  cut.push(points[points.size - 1])
  cut
}

pub fn Curve.length(self) -> F64 { @distances[@distances.size - 1] }

// The point that's this share of the way along, from 0 to 1.
pub fn Curve.at(self, share: F64) -> Point {
  distance = share * @length()
  after = @distances.partition_point(reached => reached < distance).clamp(1, @points.size - 1)
  step = @points[after] - @points[after - 1]
  @points[after - 1] + step * ((distance - @distances[after - 1]) / step.length())
}

// An SVG path beside the curve. Where the curve runs downward, a positive offset is to the right.
pub fn Curve.svg_path(self, offset: F64 = 0.0) -> Text {
  var steps = List<Text>()
  for index, point in @points {
    heading = @points[min(index + 1, @points.size - 1)] - @points[max(index - 1, 0)]
    steps.push((point + Point(heading.y, -heading.x) * (offset / heading.length())).svg())
  }

  "M {steps.join(" L ")}"
}
