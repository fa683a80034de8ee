import ./bars { medium, slender }
import ./frame { pair }
import ./helpers { Attempt, jib, mast, test_lot }

fn sagged(frame: Frame, weight: Int) -> Shape {
  under_load(frame, load_test.run(frame, weight) else panic("the frame has no bars"), 1.0)
}

test "a frame that holds doesn't move" {
  frame = Frame.built(test_lot(), [mast, jib])
  expect sagged(frame, 900) == at_rest(frame)
}

test "when a strut buckles the load drops, and every other bar keeps its length" {
  frame = Frame.built(test_lot(), [mast, pair(medium(4), 2, slender(5), 1, :left)])
  shape = sagged(frame, 900)
  expect shape.gives == [0.0, 0.0, 0.0, -0.14]
  expect 0.2 < frame.joints[3].y - shape.joints[3].y < 0.3
  for i, member in frame.members {
    span = distance(shape.joints[member.from], shape.joints[member.to])
    expect span.is_near(F64(member.bar.length) + shape.gives[i], 1e-9)
  }
}

test "any overloaded frame sags into a shape that can be drawn" (attempts: List<Attempt>) {
  var frame = Frame.built(test_lot(), [mast])
  for attempt in attempts {
    frame.pin(attempt.on(frame)) catch _ { continue }
  }

  expect sagged(frame, 6000).joints.all(joint => joint.x.is_finite() and joint.y.is_finite())
}
