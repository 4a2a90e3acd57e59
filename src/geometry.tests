const points: List<Point> = [
  vec2(809_500.0, 9_712_000.0),
  vec2(809_530.0, 9_712_010.0),
  vec2(809_490.0, 9_712_040.0),
]

test "an alignment is recovered from the points that it moved, and can be undone" (
  degrees: i16,
  x: i16,
  y: i16,
) {
  truth = Alignment(F64(degrees).to_radians(), vec2(F64(x), F64(y)))
  found = Alignment.between(points, points.map(point => truth.apply(point)))
    else panic("there are points")
  for point in points {
    expect distance_squared(found.apply(point), truth.apply(point)) < 1e-12
    expect distance_squared(truth.inverse().apply(truth.apply(point)), point) < 1e-12
  }
}

test "one point gives a shift, and no points give nothing" {
  expect Alignment.between([vec2(1.0, 1.0)], [vec2(4.0, 0.0)]) == Alignment(0.0, vec2(3.0, -1.0))
  expect Alignment.between([], []) is none
}
