// Taking any one pair out of a standing crane. Like a change, it's done to the crane's moves, which
// are then pinned again from the anchors.
import ./frame { Arm, Frame, Move, anchor_count }
import ./lot { Lot }

// A later bar is pinned to the pair's joint, and couldn't stand without it.
pub data BuiltOn {}

// The number that a joint used to have, before the one called `gone` was removed.
spec fn former(joint: Int, gone: Int) -> Int {
  if joint < gone { joint } else { joint + 1 }
}

// Every other pair is kept, in its order, with its bars and its side, and on the same two joints.
spec fn is_without(before: [Move], gone: Int, after: [Move]) -> Bool {
  2 <= gone < 2 + before.size and after.size == before.size - 1 and every i, move in after {
    was = before[former(2 + i, gone) - 2]
    (move.first.bar, move.second.bar, move.side) == (was.first.bar, was.second.bar, was.side)
      and former(move.first.joint, gone) == was.first.joint
      and former(move.second.joint, gone) == was.second.joint
  }
}

// Takes down the pair that made this joint. Later joints move up one, to close the gap.
pub fn take_down(edit moves: List<Move>, joint: Size) {
  require anchor_count <= joint < anchor_count + moves.size
  claim succeeds
    == every move in old moves { move.first.joint != joint and move.second.joint != joint }
  claim if fails { identical(moves, old moves) } else { is_without(old moves, joint, moves) }

  if moves.any(move => move.first.joint == joint or move.second.joint == joint) { fail BuiltOn {} }
  moves.remove(joint - anchor_count)
  moves = moves.map(move => {
    Move { ..move, first: moved_up(move.first, joint), second: moved_up(move.second, joint) }
  })
}

fn moved_up(arm: Arm, gone: Size) -> Arm {
  if arm.joint > gone { Arm { ..arm, joint: arm.joint - 1 } } else { arm }
}

// No other pair is lost, and nothing that's left standing moves.
pub proof fn the_rest_stands_still(lot: Lot, before: [Move], gone: Size, after: [Move]) {
  require Frame.built(lot, before).pair_count() == before.size, is_without(before, gone, after)

  spec whole = Frame.built(lot, before)
  spec rest = Frame.built(lot, after)
  claim rest.pair_count() == before.size - 1
  claim every joint, at in rest.joints { identical(at, whole.joints[former(joint, gone)]) }

  // The pair's two bars are spare again, and every other lies just where it did.
  claim every i, member in whole.members {
    if member.to == gone {
      rest.is_spare(member.bar)
    } else {
      kept = rest.members[if member.to < gone { i } else { i - 2 }]
      kept.bar == member.bar
        and identical(rest.joints[kept.from], whole.joints[member.from])
        and identical(rest.joints[kept.to], whole.joints[member.to])
    }
  }

  joints_stay(lot, before, gone, after, rest.joints.size)
}

// A joint's place depends only on its own pair and on older joints, so this goes oldest first.
proof fn joints_stay(lot: Lot, before: [Move], gone: Size, after: [Move], count: Size) {
  spec whole = Frame.built(lot, before)
  spec rest = Frame.built(lot, after)

  require whole.pair_count() == before.size, is_without(before, gone, after)
  require count <= rest.joints.size

  claim every joint in 0..count {
    identical(rest.joints[joint], whole.joints[former(joint, gone)])
  }

  if count > 2 { joints_stay(lot, before, gone, after, count - 1) }
}
