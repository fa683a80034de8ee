// Which way the bars of a pair point before they're pinned together.
import ./geometry { Point, direction, distance }

pub const upright = Point { x: -0.17, y: 0.98 }

// A bar that's ready to swing stands nearly upright, and leans away from its mate.
pub fn waiting(pin: Point, other_pin: Point) -> Point {
  if pin.x <= other_pin.x { upright } else { Point { ..upright, x: -upright.x } }
}

// The heading that brings a bar's end as near as it gets to its mate's, when the two can't meet.
// They face each other, unless this one has to turn away and follow a mate that reaches past it.
pub fn straining(pin: Point, length: Int, other_pin: Point, other_length: Int) -> Point {
  is_overreached = other_length > length and F64(other_length) > distance(pin, other_pin)
  if is_overreached { direction(other_pin, pin) } else { direction(pin, other_pin) }
}

// Where the two bars' free ends are then.
pub fn nearest_ends(pin: Point, length: Int, other_pin: Point, other_length: Int) -> List<Point> {
  [
    pin + straining(pin, length, other_pin, other_length) * F64(length),
    other_pin + straining(other_pin, other_length, pin, length) * F64(other_length),
  ]
}
