import ./bars { medium, slender, stout }
import ./catalog { jobs }
import ./frame { Frame, pair }
import ./helpers { PairCount, jib, mast, random_crane, steelwork }

const idle = pair(slender(6), 0, slender(8), 1, :left)

test "later pairs stay on their joints, which move up one" {
  var moves: List<Move> = [idle, mast, pair(medium(4), 3, stout(5), 1, :left)]
  take_down(edit moves, 2)
  expect moves == [mast, jib]
}

test "the only pair can be taken down" {
  var moves: List<Move> = [mast]
  take_down(edit moves, 2)
  expect moves.is_empty()
}

test "a pair stays if either bar of a later one is pinned to its joint" {
  later = each(jib, pair(stout(5), 1, medium(4), 2, :right))
  var moves: List<Move> = [mast, idle, later]
  expect take_down(edit moves, 2) fails BuiltOn {}
  expect moves == [mast, idle, later]
}

// This goes by where the bars are, and not by the joints' numbers.
test "any pair comes down unless a third bar touches its joint, and nothing else moves" (
  seed: u16,
  pairs: PairCount,
) {
  job = jobs[Int(seed) % jobs.size]
  crane = random_crane(job.lot, seed, pairs)
  before = Frame.built(job.lot, crane)
  for joint in 2..before.joints.size {
    at = before.joints[joint]
    left = steelwork(before).filter(((_, from, to)) => from != at and to != at)
    var moves = copy crane
    if left.size < before.members.size - 2 {
      expect take_down(edit moves, joint) fails BuiltOn {}
      expect moves == crane
      continue
    }

    take_down(edit moves, joint)
    after = Frame.built(job.lot, moves)
    expect moves.size == crane.size - 1 and steelwork(after) == left
    expect after.joints == before.joints.filter(other => other != at)
  }
}
