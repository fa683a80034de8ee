// Why testing an area's edges and corners finds every line that passes through it.
part of geometry

proof fn entering_straddles(area: Area, a: Point, b: Point, share: F64) {
  require is_nearby(a), is_nearby(b), squared_distance(a, b) >= 0.999
  require area.is_nearby(), area.is_entered_at(a, b, share)
  claim area.is_straddled(a, b)

  stays_between(a.x, b.x, share)
  stays_between(a.y, b.y, share)
  spec x = a.x + (b.x - a.x) * share
  spec y = a.y + (b.y - a.y) * share
  spec left = area.left + 1e-7
  spec right = area.right - 1e-7
  spec bottom = area.bottom + 1e-7
  spec top = area.top - 1e-7
  prove left + 8e-7 <= x <= right - 8e-7, bottom + 8e-7 <= y <= top - 8e-7
  prove max(a.x, b.x) > left, min(a.x, b.x) < right
  prove max(a.y, b.y) > bottom, min(a.y, b.y) < top
  prove left - x <= -5e-7, right - x >= 5e-7
  prove bottom - y <= -5e-7, top - y >= 5e-7
  corner_turns(a, b, share, left, bottom)
  corner_turns(a, b, share, left, top)
  corner_turns(a, b, share, right, bottom)
  corner_turns(a, b, share, right, top)
}

proof fn stays_between(from: F64, to: F64, share: F64) {
  require from.abs() <= 100.0, to.abs() <= 100.0, 0.0 <= share <= 1.0
  claim min(from, to) - 1e-9 <= from + (to - from) * share <= max(from, to) + 1e-9
}

// A corner's side can be judged from any point on the line, and so from the one that's inside.
proof fn corner_turns(a: Point, b: Point, share: F64, x: F64, y: F64) {
  require is_nearby(a), is_nearby(b), squared_distance(a, b) >= 0.999
  require 0.0 <= share <= 1.0, x.abs() <= 100.0, y.abs() <= 100.0

  spec dx = b.x - a.x
  spec dy = b.y - a.y
  spec across = x - (a.x + dx * share)
  spec up = y - (a.y + dy * share)
  claim if points_along(up, dx) and points_along(-across, dy) { turn_to(a, b, x, y) > 0.0 }
  claim if points_along(-up, dx) and points_along(across, dy) { turn_to(a, b, x, y) < 0.0 }

  prove dx.abs() >= 0.5 or dy.abs() >= 0.5
  prove (turn_to(a, b, x, y) - (dx * up - dy * across)).abs() <= 1e-9
  product_sign(dx, up)
  product_sign(dy, across)
}

spec fn points_along(offset: F64, step: F64) -> Bool {
  if step >= 0.0 { offset >= 5e-7 } else { offset <= -5e-7 }
}

proof fn product_sign(step: F64, offset: F64) {
  require step.abs() <= 201.0, offset.abs() <= 401.0

  spec least = if step.abs() >= 0.5 { 2e-7 } else { -1e-9 }
  claim if points_along(offset, step) { step * offset >= least }
  claim if points_along(-offset, step) { step * offset <= -least }
}

// The frame measures from the older joint, and a pair may start from either.
pub proof fn apart_both_ways(a: Point, b: Point) {
  require is_nearby(a), is_nearby(b), pythagoras(a, b) >= 0.9999 or pythagoras(b, a) >= 0.9999
  claim squared_distance(a, b) >= 0.999
}
