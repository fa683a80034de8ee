// A change of bars in a standing crane. It's made to the crane's moves, which are then pinned again
// from the anchors, so a changed crane obeys the very rules that any other does.
import ./bars { Bar }
import ./frame { Arm, Frame, Move, Refusal }
import ./lot { Lot }

// The two bars trade places. If the replacement is spare, its place is in the heap.
pub data Change { bar: Bar, replacement: Bar }

// A change that the player is putting together.
pub data Picks { bar: Bar, replacement: Bar? = none }

pub fn Picks.change(self) -> Change? { Change { bar: @bar, replacement: try @replacement } }

// Picking the first bar again drops the change, and any other is tried as the replacement.
pub fn Picks.then(self, next: Bar) -> Picks? {
  if next == @bar { none } else { Picks { bar: @bar, replacement: next } }
}

// The joint that the picked bar's pair made, for as long as no replacement is picked.
pub fn Picks.joint_to_take_down(self, frame: Frame) -> Size? {
  if @replacement is none { frame.member_of(@bar)?.to } else { none }
}

// The first pair that couldn't be pinned, and why.
pub data Snag { move: Move, reason: Refusal }

// The new crane, as far as it could be pinned.
pub data Prospect { frame: Frame, snag: Snag? }

// The arm is on the same joint as before, and has another bar just if its own was picked.
spec fn Change.turns(self, before: Arm, after: Arm) -> Bool {
  after.joint == before.joint
    and (if before.bar == @bar { after.bar == @replacement })
    and (if before.bar == @replacement { after.bar == @bar })
    and (if before.bar != @bar and before.bar != @replacement { after.bar == before.bar })
}

// Every pair is kept, on its joints and its side, and only the picked bars are altered.
pub spec fn Change.leads(self, before: [Move], after: [Move]) -> Bool {
  after.size == before.size and every i, move in before {
    after[i].side == move.side
      and @turns(move.first, after[i].first)
      and @turns(move.second, after[i].second)
  }
}

pub spec fn Change.keeps_lengths(self) -> Bool { @bar.length == @replacement.length }

// The moves with their bars changed, whether or not they could be pinned.
pub fn Change.applied_to(self, moves: [Move]) -> List<Move> {
  claim @leads(moves, result)

  moves.map(move => Move { ..move, first: @refit(move.first), second: @refit(move.second) })
}

fn Change.refit(self, arm: Arm) -> Arm {
  if arm.bar == @bar { return Arm { ..arm, bar: @replacement } }
  if arm.bar == @replacement { Arm { ..arm, bar: @bar } } else { arm }
}

// The new crane could be pinned pair by pair, in its order.
pub spec fn Change.is_allowed(self, lot: Lot, moves: [Move]) -> Bool {
  Frame.built(lot, @applied_to(moves)).pair_count() == moves.size
}

pub fn Change.prospect(self, lot: Lot, moves: [Move]) -> Prospect {
  claim identical(result.frame, Frame.built(lot, @applied_to(moves)))
  claim (result.snag is none) == @is_allowed(lot, moves)

  // A refusal is of the next pair, with the reason that pinning it would give.
  claim if result.snag is some(snag) {
    @applied_to(moves).get(result.frame.pair_count()) == snag.move
      and result.frame.check(snag.move) fails reason
      and identical(reason, snag.reason)
  }

  changed = @applied_to(moves)
  frame = Frame.built(lot, changed)
  move = changed.get(frame.pair_count()) else return Prospect { frame, snag: none }
  _ = frame.check(move) catch reason { return Prospect { frame, snag: Snag { move, reason } } }
  panic("a frame is only cut short at a pair that's refused")
}

pub fn Change.make(self, lot: Lot, edit moves: List<Move>) {
  // It's all or nothing.
  claim succeeds == @is_allowed(lot, old moves)
  claim if fails { identical(moves, old moves) } else { @leads(old moves, moves) }

  // No pair is lost, and the crane is the one that was previewed.
  claim if succeeds { Frame.built(lot, moves).pair_count() == (old moves).size }
  claim if succeeds {
    identical(Frame.built(lot, moves), @prospect(lot, old moves).frame)
  }

  if @prospect(lot, moves).snag is some(snag) { fail snag.reason }
  moves = @applied_to(moves)
}
