// The shape that a frame sags into when bars give way. It's only for the picture, and the load test
// never reads it. The sound bars keep their lengths, so the frame droops as a real one would.
import ./frame { Frame, Member, anchor_count }
import ./geometry { Point, cross, direction, distance }
import ./load_test { Report }
import ./steel { Span }

// The most that the load is shown to drop, and that a bar's ends move in or out, in meters.
const most_drop = 0.7
const most_give = 0.14

// For each bar, `gives` is how much further apart its ends have moved. It's negative for one that
// has buckled, and positive for one that has snapped.
pub data Shape { joints: List<Point>, members: List<Member>, gives: List<F64> }

// How the bar with this index is drawn.
pub fn Shape.span(self, bar: Size) -> Span {
  member = @members[bar]
  Span { bar: member.bar, from: @joints[member.from], to: @joints[member.to], give: @gives[bar] }
}

pub fn at_rest(frame: Frame) -> Shape {
  Shape {
    joints: frame.joints,
    members: frame.members,
    gives: List.filled(frame.members.size, 0.0),
  }
}

// `strain` runs from 0 to 1 as the bars give way.
pub fn under_load(frame: Frame, report: Report, strain: F64) -> Shape {
  if report.holds() { return at_rest(frame) }

  // By virtual work, the load drops by a bar's give, times its force over the weight.
  drop_each = most_drop / F64(report.readings.count(reading => reading.is_over()))
  gives = report.readings.map(reading => {
    if not reading.is_over() { return 0.0 }
    (drop_each * F64(report.weight) / F64(reading.force)).clamp(-most_give, most_give) * strain
  })

  var joints = frame.joints[..anchor_count].list()
  for pair in 0..frame.pair_count() {
    (first, second) = (frame.members[2 * pair], frame.members[2 * pair + 1])
    (a, b, tip) = (frame.joints[first.from], frame.joints[second.from], frame.joints[first.to])
    joints.push(
      nearest_fit(
        joints[first.from],
        F64(first.bar.length) + gives[2 * pair],
        joints[second.from],
        F64(second.bar.length) + gives[2 * pair + 1],
        cross(b - a, tip - a).sign(),
      )
    )
  }

  Shape { joints, members: frame.members, gives }
}

// Unlike a pair that's being pinned, this one can't be refused, so at worst it lies straight.
fn nearest_fit(a: Point, from_a: F64, b: Point, from_b: F64, leftward: F64) -> Point {
  (base, forward) = (distance(a, b), direction(a, b))
  along = ((from_a * from_a - from_b * from_b + base * base) / (2.0 * base)).clamp(-from_a, from_a)
  across = (from_a * from_a - along * along).sqrt() * leftward
  a + forward * along + Point { x: -forward.y, y: forward.x } * across
}
