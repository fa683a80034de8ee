// Why testing an area's edges and corners finds every line that passes through it.
part of geometry

proof fn entering_straddles(area: Area, a: Point, b: Point, share: F64) {
  require is_nearby(a), is_nearby(b), squared_distance(a, b) > 1.0
  require area.is_nearby(), area.is_entered_at(a, b, share)
  claim area.is_straddled(a, b)

  stays_between(a.x, b.x, share)
  stays_between(a.y, b.y, share)
  spec x = a.x + (b.x - a.x) * share
  spec y = a.y + (b.y - a.y) * share
  prove area.left + 9e-7 <= x <= area.right - 9e-7, area.bottom + 9e-7 <= y <= area.top - 9e-7
  prove max(a.x, b.x) > area.left, min(a.x, b.x) < area.right
  prove max(a.y, b.y) > area.bottom, min(a.y, b.y) < area.top
  prove area.left - x <= -5e-7, area.right - x >= 5e-7
  prove area.bottom - y <= -5e-7, area.top - y >= 5e-7
  corner_turns(a, b, share, area.left, area.bottom)
  corner_turns(a, b, share, area.left, area.top)
  corner_turns(a, b, share, area.right, area.bottom)
  corner_turns(a, b, share, area.right, area.top)
}

proof fn stays_between(from: F64, to: F64, share: F64) {
  require from.abs() <= 100.0, to.abs() <= 100.0, 0.0 <= share <= 1.0
  claim min(from, to) - 1e-9 <= from + (to - from) * share <= max(from, to) + 1e-9
}

// A corner's side can be judged from any point on the line, and so from the one that's inside.
proof fn corner_turns(a: Point, b: Point, share: F64, x: F64, y: F64) {
  require is_nearby(a), is_nearby(b), squared_distance(a, b) > 1.0
  require 0.0 <= share <= 1.0, x.abs() <= 100.0, y.abs() <= 100.0

  spec dx = b.x - a.x
  spec dy = b.y - a.y
  spec across = x - (a.x + dx * share)
  spec up = y - (a.y + dy * share)
  claim if points_along(up, dx) and points_along(-across, dy) { turn_to(a, b, x, y) > 0.0 }
  claim if points_along(-up, dx) and points_along(across, dy) { turn_to(a, b, x, y) < 0.0 }

  prove dx.abs() >= 0.5 or dy.abs() >= 0.5
  prove (turn_to(a, b, x, y) - (dx * up - dy * across)).abs() <= 1e-9
  product_sign(dx, up)
  product_sign(dy, across)
}

spec fn points_along(offset: F64, step: F64) -> Bool {
  if step >= 0.0 { offset >= 5e-7 } else { offset <= -5e-7 }
}

proof fn product_sign(step: F64, offset: F64) {
  require step.abs() <= 201.0, offset.abs() <= 401.0

  spec least = if step.abs() >= 0.5 { 2e-7 } else { -1e-9 }
  claim if points_along(offset, step) { step * offset >= least }
  claim if points_along(-offset, step) { step * offset <= -least }
}

// The frame measures from the older joint, and a pair may start from either.
pub proof fn apart_both_ways(a: Point, b: Point) {
  require is_nearby(a), is_nearby(b), pythagoras(a, b) > 1.0 or pythagoras(b, a) > 1.0
  claim squared_distance(a, b) >= 0.999
}
