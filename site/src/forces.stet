// The force in each bar of a frame that has a weight hanging from one joint. A pull is positive,
// and a push is negative. The bars' own weight is left out.
import ./frame { Frame, anchor_count }
import ./geometry { Point, cross, direction }

// Each joint is held by just two older bars. So the newest joint's load settles the forces in its
// two, which become loads on older joints, and so on down to the anchors.
pub fn forces(frame: Frame, loaded: Size, weight: F64) -> List<F64> {
  require loaded < frame.joints.size
  claim result.size == frame.members.size

  var loads = List.filled(frame.joints.size, Point {})
  loads[loaded] = Point { y: -weight }
  var pulls = List.filled(frame.members.size, 0.0)
  for pair in reverse 0..frame.pair_count() {
    joint = anchor_count + pair
    (first, second) = (frame.members[2 * pair].from, frame.members[2 * pair + 1].from)
    to_first = direction(frame.joints[joint], frame.joints[first])
    to_second = direction(frame.joints[joint], frame.joints[second])
    (first_pull, second_pull) = balance(loads[joint], to_first, to_second)
    pulls[2 * pair] = first_pull
    pulls[2 * pair + 1] = second_pull
    loads[first] -= to_first * first_pull
    loads[second] -= to_second * second_pull
  }

  pulls
}

// The pulls along two directions that cancel a load. The directions are never in line, since a flat
// pair is refused.
fn balance(load: Point, first: Point, second: Point) -> (F64, F64) {
  spread = cross(first, second)
  (cross(second, load) / spread, cross(load, first) / spread)
}
