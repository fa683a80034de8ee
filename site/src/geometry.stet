// Plane geometry, in meters, with y pointing up.

pub data Point { x: F64 = 0.0, y: F64 = 0.0 }
pub Point is vector

pub data Area { left: F64, right: F64, bottom: F64, top: F64 }

pub fn squared_distance(a: Point, b: Point) -> F64 {
  (b.x - a.x) * (b.x - a.x) + (b.y - a.y) * (b.y - a.y)
}

pub fn distance(a: Point, b: Point) -> F64 { squared_distance(a, b).sqrt() }

// A step of one meter from `from` toward `to`, which have to be apart.
pub fn direction(from: Point, to: Point) -> Point { (to - from) / distance(from, to) }

pub fn midpoint(a: Point, b: Point) -> Point { (a + b) / 2.0 }

// This is positive if `b` points to the left of `a`, and zero if they're in line.
pub fn cross(a: Point, b: Point) -> F64 { a.x * b.y - a.y * b.x }

pub fn Area.has(self, point: Point) -> Bool {
  @left <= point.x <= @right and @bottom <= point.y <= @top
}

// Whether the straight line from `a` to `b` passes through the inside. It may graze an edge.
pub fn Area.is_crossed(self, a: Point, b: Point) -> Bool {
  if max(a.x, b.x) <= @left or min(a.x, b.x) >= @right { return false }
  if max(a.y, b.y) <= @bottom or min(a.y, b.y) >= @top { return false }
  if a == b { return true }

  // The line misses if all four corners are on one side of it.
  turns = [(@left, @bottom), (@left, @top), (@right, @bottom), (@right, @top)].map(
    ((x, y)) => cross(b - a, Point { x, y } - a)
  )
  turns.any(turn => turn > 0.0) and turns.any(turn => turn < 0.0)
}
