// How the lot's meters map onto the picture, whose y points down.
import ./geometry { Area, Point, distance }

pub const units_per_meter = 40.0

// The radius of a joint's circle, in the picture's units, before labels are scaled.
pub const head_radius = 13.0

const margin = 0.5

// The picture usually shows the lot, with its margin around it and the street below.
pub const usual = Area { left: -margin, right: 24.0 + margin, bottom: -1.0, top: 15.0 + margin }

// The least that shows these points too. It has the usual shape, so the rest of the page stays put.
pub fn around(points: [Point]) -> Area {
  var area = usual
  for point in points {
    area = Area {
      left: min(area.left, point.x - margin),
      right: max(area.right, point.x + margin),
      bottom: min(area.bottom, point.y - margin),
      top: max(area.top, point.y + margin),
    }
  }

  wider = max(0.0, area.height() * usual.width() / usual.height() - area.width())
  taller = max(0.0, area.width() * usual.height() / usual.width() - area.height())
  Area {
    ..area,
    left: area.left - wider / 2.0,
    right: area.right + wider / 2.0,
    top: area.top + taller,
  }
}

// The box, moved no further than it takes to be in the usual picture. Its far edges are held in
// too, so that neither rounding nor an endless width can put them over.
pub fn slid_inside(box: Area) -> Area {
  claim usual.contains(result)

  left = usual.left.max_ignoring_nan(min(box.left, usual.right - box.width()))
  bottom = usual.bottom.max_ignoring_nan(min(box.bottom, usual.top - box.height()))
  Area {
    left,
    right: usual.right.min_ignoring_nan(left + box.width()),
    bottom,
    top: usual.top.min_ignoring_nan(bottom + box.height()),
  }
}

// How many times smaller than usual things look.
pub fn zoom(shown: Area) -> F64 { shown.width() / usual.width() }

pub fn view_box(shown: Area) -> Text {
  "{units(shown.left)} {units(-shown.top)} {units(shown.width())} {units(shown.height())}"
}

pub fn units(meters: F64) -> F64 { (meters * units_per_meter).round_to(2) }

pub fn across(point: Point) -> F64 { units(point.x) }
pub fn down(point: Point) -> F64 { units(0.0 - point.y) }

pub fn moved_to(point: Point) -> Text { "translate({across(point)} {down(point)})" }

// The clockwise turn that points a bar along `heading`. It wraps round at straight down, so a bar
// that turns from one heading to another swings over the top.
pub fn turn(heading: Point) -> F64 {
  degrees = (0.0 - heading.y).atan2(heading.x).to_degrees()
  (if degrees > 90.0 { degrees - 360.0 } else { degrees }).round_to(3)
}

// How large a target can be for a finger without covering any of the others, in the picture's
// units.
pub fn touch_radius(target: Point, all: [Point]) -> F64 {
  nearest = all.filter(other => other != target).map(other => distance(target, other)).min()
  units(min((nearest else 3.0) / 2.0, 1.3))
}

pub fn path(points: [Point]) -> Text {
  "M" + points.map(point => "{across(point)} {down(point)}").join("L")
}

// The point of the lot that's at these fractions of the way across and down the picture.
pub fn point_at(shown: Area, rightward: F64, downward: F64) -> Point {
  Point { x: shown.left + rightward * shown.width(), y: shown.top - downward * shown.height() }
}
