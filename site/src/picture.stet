// How the lot's meters map onto the picture, whose y points down.
import ./geometry { Point, distance }

pub const units_per_meter = 40.0

// The picture shows the lot, with half a meter around it and the street below.
pub const left = -20.0
pub const top = -620.0
pub const width = 1000.0
pub const height = 660.0

pub fn units(meters: F64) -> F64 { (meters * units_per_meter).round_to(2) }

pub fn across(point: Point) -> F64 { units(point.x) }
pub fn down(point: Point) -> F64 { units(0.0 - point.y) }

pub fn moved_to(point: Point) -> Text { "translate({across(point)} {down(point)})" }

// The clockwise turn that points a bar along `heading`. It wraps round at straight down, so a bar
// that turns from one heading to another swings over the top.
pub fn turn(heading: Point) -> F64 {
  degrees = (0.0 - heading.y).atan2(heading.x).to_degrees()
  (if degrees > 90.0 { degrees - 360.0 } else { degrees }).round_to(3)
}

// How large a target can be for a finger without covering any of the others, in the picture's
// units.
pub fn touch_radius(target: Point, all: [Point]) -> F64 {
  nearest = all.filter(other => other != target).map(other => distance(target, other)).min()
  units(min((nearest else 3.0) / 2.0, 1.3))
}

pub fn path(points: [Point]) -> Text {
  "M" + points.map(point => "{across(point)} {down(point)}").join("L")
}

// The point of the lot that's at these fractions of the way across and down the picture.
pub fn point_at(rightward: F64, downward: F64) -> Point {
  Point { x: left + rightward * width, y: -(top + downward * height) } / units_per_meter
}
