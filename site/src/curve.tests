test "a curve is followed at a steady speed, however its corners are spaced" {
  curve = Curve([Point(10, 0), Point(10, 20), Point(10, 200)])
  expect curve.length() == 200.0
  expect [0.0, 0.25, 1.0].map(share => curve.at(share).svg())
    == ["10.0 0.0", "10.0 50.0", "10.0 200.0"]
}

expect Curve([Point(0, 0), Point(0, 9)]).svg_path(offset: 2.0) == "M 2.0 0.0 L 2.0 9.0"
