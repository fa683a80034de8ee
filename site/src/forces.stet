// The force in each bar of a frame that has a weight hanging from one joint. A pull is positive,
// and a push is negative. The bars' own weight is left out.
import ./frame { Frame, anchor_count, is_braced }
import ./geometry { Point, cross, direction, is_nearby, pythagoras }

part proofs/forces

// A step of one meter along a bar, from its newer joint toward its older one.
spec fn along(newer: Point, older: Point) -> Point {
  length = pythagoras(newer, older).sqrt()
  Point { x: (older.x - newer.x) / length, y: (older.y - newer.y) / length }
}

// All that acts on a joint: the weight if it hangs there, and the bars from `start` on. A bar
// that's pulled draws its two ends toward each other.
spec fn net_force(
  frame: Frame,
  pulls: [F64],
  loaded: Int,
  weight: F64,
  joint: Int,
  start: Int,
) -> Point {
  require pulls.size == frame.members.size, start >= 0
  decreases pulls.size - start

  if start >= pulls.size {
    return if joint == loaded { Point { y: -weight } } else { Point {} }
  }

  others = net_force(frame, pulls, loaded, weight, joint, start + 1)
  member = frame.members[start]
  tug = along(frame.joints[member.to], frame.joints[member.from]) * pulls[start]
  if joint == member.to {
    others + tug
  } else if joint == member.from {
    others - tug
  } else {
    others
  }
}

// What's left over is only rounding: a billionth of the forces in the joint's own two bars, which
// have to be finite for that to mean anything.
spec fn cancels(net: Point, first_pull: F64, second_pull: F64) -> Bool {
  opaque

  room = 1e-9 * (1.0 + first_pull.abs() + second_pull.abs())
  net.x.abs() <= room
    and net.y.abs() <= room
    and first_pull.abs() <= 1e20
    and second_pull.abs() <= 1e20
}

// Rounding is only bounded up to a billion tonnes.
spec fn are_in_range(pulls: [F64], weight: F64, start: Int) -> Bool {
  weight.abs() <= 1e12 and every i in max(start, 0)..pulls.size { pulls[i].abs() <= 1e12 }
}

// Every joint but the anchors is at rest. A rigid frame has just one set of forces that does that.
// Only the bars beyond a joint have to be in range, so a wild answer can't excuse itself.
pub spec fn are_balanced(frame: Frame, pulls: [F64], loaded: Int, weight: F64) -> Bool {
  pulls.size == frame.members.size and every pair in 0..frame.joints.size - 2 {
    if are_in_range(pulls, weight, 2 * pair + 2) {
      cancels(
        net_force(frame, pulls, loaded, weight, 2 + pair, 0),
        pulls[2 * pair],
        pulls[2 * pair + 1],
      )
    }
  }
}

// Each joint is held by just two older bars. So the newest joint's load settles the forces in its
// two, which become loads on older joints, and so on down to the anchors.
pub fn forces(frame: Frame, loaded: Size, weight: F64) -> List<F64> {
  require loaded < frame.joints.size
  claim result.size == frame.members.size
  claim are_balanced(frame, result, loaded, weight)
  claim never panics

  var loads = List.filled(frame.joints.size, Point {})
  loads[loaded] = Point { y: -weight }
  var pulls = List.filled(frame.members.size, 0.0)
  for pair in reverse 0..frame.pair_count() {
    invariant are_passed_down(frame, pulls, loaded, weight, loads, pair)
    invariant are_balanced_from(frame, pulls, loaded, weight, pair)

    spec earlier_pulls = pulls
    spec earlier_loads = loads
    joint = anchor_count + pair
    (first, second) = (frame.members[2 * pair].from, frame.members[2 * pair + 1].from)
    to_first = direction(frame.joints[joint], frame.joints[first])
    to_second = direction(frame.joints[joint], frame.joints[second])
    (first_pull, second_pull) = balance(loads[joint], to_first, to_second)
    pulls[2 * pair] = first_pull
    pulls[2 * pair + 1] = second_pull
    loads[first] -= to_first * first_pull
    loads[second] -= to_second * second_pull
    proof settling_passes_down(
      frame, earlier_pulls, pulls, loaded, weight, earlier_loads, loads, pair,
    )
    proof settling_balances(frame, earlier_pulls, pulls, loaded, weight, earlier_loads[joint], pair)
  }

  pulls
}

// The pulls along two directions that cancel a load. The directions are never in line, since a flat
// pair is refused.
fn balance(load: Point, first: Point, second: Point) -> (F64, F64) {
  spread = cross(first, second)
  (cross(second, load) / spread, cross(load, first) / spread)
}
