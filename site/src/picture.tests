// No bar reaches 12 m beyond the lot.
type Across = Int where -1200 <= it <= 3600
type Up = Int where -1200 <= it <= 2700

test "any points are shown with the whole lot, in the usual shape" (places: List<(Across, Up)>) {
  points = places.map(((x, y)) => Point { x: F64(x), y: F64(y) } / 100.0)
  shown = around(points)
  for point in points + [Point {}, Point { x: 24.0, y: 15.0 }] {
    expect shown.has(point - Point { x: 0.5, y: 0.5 })
      and shown.has(point + Point { x: 0.5, y: 0.5 })
  }

  expect (shown.width() / shown.height()).is_near(1000.0 / 660.0, 1e-9)
}
