// Taking any one pair out of a standing crane. Like a change, it's done to the crane's moves, which
// are then pinned again from the anchors.
import ./frame { Arm, Move, anchor_count }

// A later bar is pinned to the pair's joint, and couldn't stand without it.
pub data BuiltOn {}

// Takes down the pair that made this joint. Later joints move up one, to close the gap.
pub fn take_down(edit moves: List<Move>, joint: Size) {
  require anchor_count <= joint < anchor_count + moves.size

  if moves.any(move => move.first.joint == joint or move.second.joint == joint) { fail BuiltOn {} }
  moves.remove(joint - anchor_count)
  moves = moves.map(move => {
    Move { ..move, first: moved_up(move.first, joint), second: moved_up(move.second, joint) }
  })
}

fn moved_up(arm: Arm, gone: Size) -> Arm {
  if arm.joint > gone { Arm { ..arm, joint: arm.joint - 1 } } else { arm }
}
