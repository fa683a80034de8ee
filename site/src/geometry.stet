// Plane geometry, in meters, with y pointing up.
part proofs/geometry

pub data Point { x: F64 = 0.0, y: F64 = 0.0 }
pub Point is vector

pub data Area { left: F64, right: F64, bottom: F64, top: F64 }

// Whole-number bars often land exactly on a limit, and rounding can leave them to either side of
// it. So every limit gives way by this much.
pub const leeway = 1e-7

pub fn squared_distance(a: Point, b: Point) -> F64 {
  (b.x - a.x) * (b.x - a.x) + (b.y - a.y) * (b.y - a.y)
}

// Claims measure with this, so that a slip in the code's own formula can't move them too.
pub spec fn pythagoras(a: Point, b: Point) -> F64 {
  (across, up) = (b.x - a.x, b.y - a.y)
  across * across + up * up
}

pub fn distance(a: Point, b: Point) -> F64 {
  claim if is_nearby(a) and is_nearby(b) {
    result >= 0.0 and (result * result - pythagoras(a, b)).abs() <= 1e-9
  }

  squared_distance(a, b).sqrt()
}

// A step of one meter from `from` toward `to`, which have to be apart.
pub fn direction(from: Point, to: Point) -> Point { (to - from) / distance(from, to) }

pub fn midpoint(a: Point, b: Point) -> Point { (a + b) / 2.0 }

// How far a point is from the straight line between `a` and `b`, which have to be apart.
pub fn distance_to_line(point: Point, a: Point, b: Point) -> F64 {
  (forward, step) = (direction(a, b), point - a)
  along = (step.x * forward.x + step.y * forward.y).clamp(0.0, distance(a, b))
  distance(point, a + forward * along)
}

// This is positive if `b` points to the left of `a`, and zero if they're in line.
pub fn cross(a: Point, b: Point) -> F64 { a.x * b.y - a.y * b.x }

pub fn Area.width(self) -> F64 { @right - @left }
pub fn Area.height(self) -> F64 { @top - @bottom }

pub fn Area.middle(self) -> Point { Point { x: @left + @right, y: @bottom + @top } / 2.0 }

// A point on an edge counts.
pub fn Area.has(self, point: Point) -> Bool {
  @left - leeway <= point.x <= @right + leeway and @bottom - leeway <= point.y <= @top + leeway
}

pub fn Area.contains(self, other: Area) -> Bool {
  @left <= other.left and other.right <= @right and @bottom <= other.bottom and other.top <= @top
}

spec fn Area.has_inside(self, point: Point) -> Bool {
  @left < point.x < @right and @bottom < point.y < @top
}

// Two that only touch don't count.
pub fn Area.overlaps(self, other: Area) -> Bool {
  claim every point: Point {
    if @has_inside(point) and other.has_inside(point) { result }
  }

  @left < other.right and other.left < @right and @bottom < other.top and other.bottom < @top
}

// Rounding can only be bounded for points that aren't far away.
pub fn is_nearby(point: Point) -> Bool { point.x.abs() <= 100.0 and point.y.abs() <= 100.0 }

pub fn Area.is_nearby(self) -> Bool {
  @left.abs() <= 100.0 and @right.abs() <= 100.0 and @bottom.abs() <= 100.0 and @top.abs() <= 100.0
}

// Whether the point that's this share of the way from `a` to `b` is over a micrometer inside.
spec fn Area.is_entered_at(self, a: Point, b: Point, share: F64) -> Bool {
  0.0 <= share <= 1.0
    and @left + 1e-6 < a.x + (b.x - a.x) * share < @right - 1e-6
    and @bottom + 1e-6 < a.y + (b.y - a.y) * share < @top - 1e-6
}

// No point of the straight line from `a` to `b` is inside.
pub spec fn Area.is_avoided(self, a: Point, b: Point) -> Bool {
  opaque

  every share: F64 { not @is_entered_at(a, b, share) }
}

// How far to the left of the line from `a` to `b` a point is, times the line's length.
spec fn turn_to(a: Point, b: Point, x: F64, y: F64) -> F64 {
  (b.x - a.x) * (y - a.y) - (b.y - a.y) * (x - a.x)
}

// The line reaches past each edge, and has corners on both sides of it. The edges are taken a tenth
// of a micrometer in, so a line that only touches one doesn't count.
spec fn Area.is_straddled(self, a: Point, b: Point) -> Bool {
  (left, right, bottom, top) = (@left + 1e-7, @right - 1e-7, @bottom + 1e-7, @top - 1e-7)
  (low_left, high_left) = (turn_to(a, b, left, bottom), turn_to(a, b, left, top))
  (low_right, high_right) = (turn_to(a, b, right, bottom), turn_to(a, b, right, top))
  max(a.x, b.x) > left
    and min(a.x, b.x) < right
    and max(a.y, b.y) > bottom
    and min(a.y, b.y) < top
    and (low_left > 0.0 or high_left > 0.0 or low_right > 0.0 or high_right > 0.0)
    and (low_left < 0.0 or high_left < 0.0 or low_right < 0.0 or high_right < 0.0)
}

// Whether the straight line from `a` to `b` passes through the inside. It may graze an edge.
pub fn Area.is_crossed(self, a: Point, b: Point) -> Bool {
  spec is_bar = is_nearby(a) and is_nearby(b) and squared_distance(a, b) >= 0.999
  claim if is_bar and @is_nearby() and not result { @is_avoided(a, b) }
  claim if is_bar and @is_nearby() and result { @is_straddled(a, b) }

  prove every share: F64 {
    if is_bar and @is_nearby() and @is_entered_at(a, b, share) { @is_straddled(a, b) }
  } by {
    entering_straddles(self, a, b, share)
  }

  (left, right, bottom, top) = (@left + leeway, @right - leeway, @bottom + leeway, @top - leeway)
  if max(a.x, b.x) <= left or min(a.x, b.x) >= right { return false }
  if max(a.y, b.y) <= bottom or min(a.y, b.y) >= top { return false }
  if a == b { return true }

  // The line misses if all four corners are on one side of it.
  turns = [(left, bottom), (left, top), (right, bottom), (right, top)].map(
    ((x, y)) => cross(b - a, Point { x, y } - a)
  )
  turns.any(turn => turn > 0.0) and turns.any(turn => turn < 0.0)
}
