// The frame, which grows by one pair of bars and one joint at a time.
import ./bars { Bar }
import ./geometry { Point }
import ./lot { Lot, Obstacle, are_apart, bounds }
import ./triangle { Misfit, Side, apex, spans, stands_out }

// Joints are numbered in the order they were made, and the first two are the anchors.
pub const anchor_count = 2

// A bar, and the joint that it's pinned to.
pub data Arm { bar: Bar, joint: Size }
pub data Move { first: Arm, second: Arm, side: Side }

pub fn pair(first: Bar, on_first: Size, second: Bar, on_second: Size, side: Side) -> Move {
  Move {
    first: Arm { bar: first, joint: on_first },
    second: Arm { bar: second, joint: on_second },
    side,
  }
}

// A bar in the frame, from the joint that it was pinned to, to the one that it made.
pub data Member { bar: Bar, from: Size, to: Size }

spec fn Member.is_for(self, arm: Arm) -> Bool { @bar == arm.bar and @from == arm.joint }

pub spec fn is_braced(tip: Point, a: Point, b: Point) -> Bool {
  stands_out(tip, :left, a, b) or stands_out(tip, :right, a, b)
}

pub type Refusal =
  | bar_unavailable
  | no_such_joint
  | same_joint
  | misfit(Misfit)
  | underground
  | out_of_bounds
  | blocked(Obstacle)
  | crowded(joint: Size)

pub type Frame {
  pub readonly lot: Lot,
  pub readonly joints: List<Point>,
  pub readonly members: List<Member>,
}
  // The anchors never move.
  claim @joints.size >= 2 and @joints[0] == @lot.anchors.0 and @joints[1] == @lot.anchors.1
  // Joints stay on the lot, and apart from each other.
  claim every joint in @joints { bounds.has(joint) }
  claim every later in 0..@joints.size {
    every earlier in 0..later { are_apart(@joints[earlier], @joints[later]) }
  }
  // Every other joint is held by two bars from two different, older joints.
  claim @members.size == 2 * (@joints.size - 2)
  claim every i, member in @members { member.from < member.to and member.to == 2 + i / 2 }
  claim every pair in 0..@joints.size - 2 { @members[2 * pair].from != @members[2 * pair + 1].from }
  // The frame is rigid, since no pair lies flat.
  claim every pair in 0..@joints.size - 2 {
    is_braced(
      @joints[2 + pair],
      @joints[@members[2 * pair].from],
      @joints[@members[2 * pair + 1].from],
    )
  }
  // Bars keep their lengths, and stay out of the obstacles.
  claim every member in @members {
    spans(member.bar.length, @joints[member.from], @joints[member.to])
  }
  claim every member in @members {
    @lot.obstacle_between(@joints[member.from], @joints[member.to]) is none
  }
  claim every member in @members { @lot.is_clear(@joints[member.from], @joints[member.to]) }
  // Every bar came from the heap, and none is used twice.
  claim every member in @members { @lot.heap.has(member.bar) }
  claim every later in 0..@members.size {
    every earlier in 0..later { @members[earlier].bar != @members[later].bar }
  }

pub fn Frame.new(take lot: Lot) -> Frame {
  Frame { joints: [lot.anchors.0, lot.anchors.1], members: [], lot }
}

// Makes the moves in order, and stops at the first that's refused.
pub fn Frame.built(take lot: Lot, moves: [Move]) -> Frame {
  var frame = Frame(lot)
  for move in moves {
    frame.pin(move) catch _ { break }
  }

  frame
}

pub fn Frame.pair_count(self) -> Size { @joints.size - anchor_count }

pub fn Frame.is_spare(self, bar: Bar) -> Bool {
  @lot.heap.has(bar) and @members.all(member => member.bar != bar)
}

pub fn Frame.spare_bars(self) -> List<Bar> { @lot.heap.filter(bar => @is_spare(bar)) }

// The joint that has reached the hook point, if one has.
pub fn Frame.hook_joint(self) -> Size? { @joints.find_where(joint => @lot.is_at_hook(joint)) }

// Where the move's two bars would meet, if nothing were in the way.
pub fn Frame.meeting_point(self, move: Move) -> Point {
  (first, second) = (move.first, move.second)
  if first.bar == second.bar or not @is_spare(first.bar) or not @is_spare(second.bar) {
    fail Refusal.bar_unavailable
  }

  a = @joints.get(first.joint) else fail Refusal.no_such_joint
  b = @joints.get(second.joint) else fail Refusal.no_such_joint
  if first.joint == second.joint { fail Refusal.same_joint }
  apex(a, first.bar.length, b, second.bar.length, move.side) catch reason {
    fail Refusal.misfit(reason)
  }
}

// Where the move would put its joint. It fails if the move isn't allowed.
pub fn Frame.check(self, move: Move) -> Point {
  tip = @meeting_point(move)
  if tip.y < bounds.bottom { fail Refusal.underground }
  if not bounds.has(tip) { fail Refusal.out_of_bounds }
  @check_clear(move.first, tip)
  @check_clear(move.second, tip)
  if @joints.find_where(joint => not are_apart(joint, tip)) is some(joint) {
    fail Refusal.crowded(joint)
  }

  tip
}

fn Frame.check_clear(self, arm: Arm, tip: Point) {
  if @lot.obstacle_between(@joints[arm.joint], tip) is some(obstacle) {
    fail Refusal.blocked(obstacle)
  }
}

pub fn Frame.pin(edit self, move: Move) {
  // A refusal changes nothing, and a new pair moves nothing that was already built.
  claim if fails { identical(self, old self) }
  claim if succeeds { @joints.size == old @joints.size + 1 }
  claim every i, joint in old @joints { @joints[i] == joint }
  claim every i, member in old @members { @members[i] == member }

  // The two new bars are the ones that were chosen, on the joints that were chosen.
  claim if succeeds {
    @members[old @members.size].is_for(move.first)
      and @members[old @members.size + 1].is_for(move.second)
  }

  // They swing to the side that was chosen.
  claim if succeeds {
    (a, b) = (@joints[move.first.joint], @joints[move.second.joint])
    stands_out(@joints[old @joints.size], move.side, a, b)
  }

  tip = @check(move)
  to = @joints.size
  @joints.push(tip)
  @members.push(Member { bar: move.first.bar, from: move.first.joint, to })
  @members.push(Member { bar: move.second.bar, from: move.second.joint, to })
}
