import ./bars { slender, stout }
import ./frame { Move, pair }
import ./geometry { distance }
import ./helpers { Attempt, jib, mast, test_lot }

fn rounded_forces(moves: [Move], loaded: Size) -> List<F64> {
  forces(Frame.built(test_lot(), moves), loaded, 900.0).map(force => force.round_to(6))
}

test "the forces in a small crane match those worked out by hand" {
  // The 5 m strut rises 3 in 5, so it pushes 1500 to hold up 900, and the level bar pulls 1200.
  // That 1200 needs 1500 in the back stay, which presses 900 down the mast.
  expect rounded_forces([mast, jib], 3) == [1500.0, -900.0, 1200.0, -1500.0]
}

test "bars that were added beyond the loaded joint carry nothing" {
  expect rounded_forces([mast, jib], 2) == [0.0, -900.0, 0.0, 0.0]
}

test "a weight on an anchor loads no bar" { expect rounded_forces([mast], 0) == [0.0, 0.0] }

// A rigid frame has just one set of forces that balances every joint, so this fixes the answer.
test "every joint of any frame is in balance" (attempts: List<Attempt>, choice: u8) {
  var frame = Frame.built(test_lot(), [mast, pair(slender(6), 0, stout(4), 2, :left)])
  for attempt in attempts {
    frame.pin(attempt.on(frame)) catch _ { continue }
  }

  loaded = Int(choice) % frame.joints.size
  pulls = forces(frame, loaded, 1000.0)
  for index in anchor_count..frame.joints.size {
    var total = Point { y: if index == loaded { -1000.0 } else { 0.0 } }
    for i, member in frame.members {
      along = (frame.joints[member.to] - frame.joints[member.from]) / F64(member.bar.length)
      if member.from == index { total += along * pulls[i] }
      if member.to == index { total -= along * pulls[i] }
    }

    expect distance(total, Point {}) < 0.001
  }
}
