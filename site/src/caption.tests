fn near(point: Point, x: F64, y: F64) -> Bool {
  point.x.is_near(x, 1e-9) and point.y.is_near(y, 1e-9)
}

test "a cross's label is just above it, and is held in at each edge of the picture" {
  expect near(above(Point { x: 10.0, y: 4.0 }), 10.0, 4.55)
  expect near(above(Point { x: -3.0, y: -4.0 }), 2.5, -0.7)
  expect near(above(Point { x: 27.0, y: 18.0 }), 21.5, 14.6)
}
