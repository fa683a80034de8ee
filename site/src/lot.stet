// The place where a crane is built, with all that was delivered there.
import ./bars { Bar }
import ./geometry { Area, Point, distance, is_nearby, leeway, pythagoras, squared_distance }

// Every joint has to be in here. Its bottom is the street.
pub const bounds = Area { left: 0.0, right: 24.0, bottom: 0.0, top: 15.0 }

// A joint has reached the hook point if it's this close.
pub const hook_radius = 0.5

pub type Kind = house | tower | wires

pub data Obstacle { kind: Kind, area: Area } where area.is_nearby()

pub fn house(left: F64, right: F64, top: F64) -> Obstacle {
  Obstacle { kind: :house, area: Area { left, right, bottom: 0.0, top } }
}

pub fn tower(left: F64, right: F64, top: F64) -> Obstacle {
  Obstacle { kind: :tower, area: Area { left, right, bottom: 0.0, top } }
}

pub fn wires(left: F64, right: F64, bottom: F64) -> Obstacle {
  Obstacle { kind: :wires, area: Area { left, right, bottom, top: bounds.top } }
}

pub data Lot { anchors: (Point, Point), obstacles: List<Obstacle>, hook: Point, heap: List<Bar> }
  where bounds.has(anchors.0)
    and bounds.has(anchors.1)
    and are_apart(anchors.0, anchors.1)
    and is_nearby(hook)

// Joints need at least a meter between them.
pub fn are_apart(a: Point, b: Point) -> Bool { squared_distance(a, b) >= 1.0 - leeway }

pub fn Lot.is_at_hook(self, point: Point) -> Bool {
  // That's half a meter, give or take a micrometer.
  claim if is_nearby(point) {
    if result { pythagoras(point, @hook) <= 0.250001 } else { pythagoras(point, @hook) >= 0.249999 }
  }

  distance(point, @hook) <= hook_radius + leeway
}

// No point of a bar from `a` to `b` is inside any obstacle.
pub spec fn Lot.is_clear(self, a: Point, b: Point) -> Bool {
  every obstacle in @obstacles { obstacle.area.is_avoided(a, b) }
}

pub fn Lot.obstacle_between(self, a: Point, b: Point) -> Obstacle? {
  // Every obstacle counts, whatever its kind.
  claim (result is none) == every obstacle in @obstacles { not obstacle.area.is_crossed(a, b) }
  claim if result is some(found) { @obstacles.has(found) and found.area.is_crossed(a, b) }

  @obstacles.first_where(obstacle => obstacle.area.is_crossed(a, b))
}
