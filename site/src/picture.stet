// How the lot's meters map onto the picture, whose y points down.
import ./geometry { Point }

pub const units_per_meter = 40.0

// The picture shows the lot, with half a meter around it and the street below.
pub const left = -20.0
pub const top = -620.0
pub const width = 1000.0
pub const height = 660.0

pub fn units(meters: F64) -> F64 { (meters * units_per_meter).round_to(2) }

pub fn across(point: Point) -> F64 { units(point.x) }
pub fn down(point: Point) -> F64 { units(0.0 - point.y) }

pub fn moved_to(point: Point) -> Text { "translate({across(point)} {down(point)})" }
