// Where the bars of a pair point before they're pinned together, or if they can't be.
import ./bars { Bar }
import ./draft { Outlook }
import ./frame { Arm, Frame, Move }
import ./geometry { Point, direction, distance }
import ./triangle { Misfit }

pub data Pose { bar: Bar, pin: Point, heading: Point }

// The free ends of a pair that makes no triangle, when they're as near to each other as they get.
pub data Gap { reason: Misfit, ends: List<Point> }

pub const upright = Point { x: -0.17, y: 0.98 }

// A bar that's ready to swing stands nearly upright, and leans away from its mate.
pub fn waiting(pin: Point, other_pin: Point) -> Point {
  if pin.x <= other_pin.x { upright } else { Point { ..upright, x: -upright.x } }
}

// A bar of the pair in hand, which waits to be swung unless it can't meet its mate.
pub fn held(arm: Arm, mate: Arm?, outlook: Outlook, joints: [Point]) -> Pose {
  pin = joints[arm.joint]
  other = mate else return Pose { bar: arm.bar, pin, heading: upright }
  if outlook is :misfit(_) { return straining(arm, other, joints) }
  Pose { bar: arm.bar, pin, heading: waiting(pin, joints[other.joint]) }
}

// Both bars of a pair that's refused. If they can meet they're shown doing so, room or no room.
pub fn refused(move: Move, frame: Frame) -> List<Pose> {
  (first, second, joints) = (move.first, move.second, frame.joints)
  tip = frame.meeting_point(move) catch _ {
    return [straining(first, second, joints), straining(second, first, joints)]
  }

  [first, second].map(arm => {
    Pose { bar: arm.bar, pin: joints[arm.joint], heading: tip - joints[arm.joint] }
  })
}

pub fn gap_of(move: Move, frame: Frame) -> Gap? {
  _ = frame.meeting_point(move) catch refusal {
    :misfit(reason) = refusal else return none
    return Gap { reason, ends: nearest_ends(move.first, move.second, frame.joints) }
  }

  none
}

fn nearest_ends(first: Arm, second: Arm, joints: [Point]) -> List<Point> {
  [straining(first, second, joints), straining(second, first, joints)].map(
    pose => pose.pin + pose.heading * F64(pose.bar.length)
  )
}

// The pose that brings a bar's end as near as it gets to its mate's, when the two can't meet. They
// face each other, unless this one has to turn away and follow a mate that reaches past it.
fn straining(arm: Arm, mate: Arm, joints: [Point]) -> Pose {
  (pin, other_pin) = (joints[arm.joint], joints[mate.joint])
  is_overreached =
    mate.bar.length > arm.bar.length and F64(mate.bar.length) > distance(pin, other_pin)
  heading = if is_overreached { direction(other_pin, pin) } else { direction(pin, other_pin) }
  Pose { bar: arm.bar, pin, heading }
}
