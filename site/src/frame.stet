// The frame, which grows by one pair of bars and one joint at a time.
import json { Json }
import ./bars { Bar }
import ./geometry {
  Point, apart_both_ways, distance, is_nearby, leeway, pythagoras, squared_distance,
}
import ./lot { Lot, Obstacle, are_apart, bounds }
import ./triangle { Misfit, Side, apex, misfit, spans, stands_out }

// Joints are numbered in the order they were made, and the first two are the anchors.
pub const anchor_count = 2

// A bar, and the joint that it's pinned to.
pub data Arm { bar: Bar, joint: Size }
pub data Move { first: Arm, second: Arm, side: Side }
pub Move is Json

pub fn pair(first: Bar, on_first: Size, second: Bar, on_second: Size, side: Side) -> Move {
  Move {
    first: Arm { bar: first, joint: on_first },
    second: Arm { bar: second, joint: on_second },
    side,
  }
}

// A bar in the frame, from the joint that it was pinned to, to the one that it made.
pub data Member { bar: Bar, from: Size, to: Size }

spec fn Member.is_for(self, arm: Arm) -> Bool { @bar == arm.bar and @from == arm.joint }

// These repeat the lot's limits and their leeway, so that a slip there can't move the claims too.
spec fn is_on_lot(point: Point) -> Bool {
  -1e-7 <= point.x <= 24.0 + 1e-7 and -1e-7 <= point.y <= 15.0 + 1e-7
}

spec fn are_a_meter_apart(a: Point, b: Point) -> Bool { pythagoras(a, b) >= 1.0 - 1e-7 }

pub spec fn is_braced(tip: Point, a: Point, b: Point) -> Bool {
  stands_out(tip, :left, a, b) or stands_out(tip, :right, a, b)
}

pub type Refusal =
  | bar_unavailable
  | no_such_joint
  | same_joint
  | misfit(Misfit)
  | underground
  | out_of_bounds
  | blocked(Obstacle)
  | crowded(joint: Size)

pub type Frame {
  pub readonly lot: Lot,
  pub readonly joints: List<Point>,
  pub readonly members: List<Member>,
}
  // The anchors never move.
  claim @joints.size >= 2 and identical((@joints[0], @joints[1]), @lot.anchors)
  // Joints stay on the lot, and apart from each other.
  claim every joint in @joints { is_on_lot(joint) }
  claim every later in 0..@joints.size {
    every earlier in 0..later { are_a_meter_apart(@joints[earlier], @joints[later]) }
  }
  // Every other joint is held by two bars from two different, older joints.
  claim @members.size == 2 * (@joints.size - 2)
  claim every i, member in @members { member.from < member.to and member.to == 2 + i / 2 }
  claim every pair in 0..@joints.size - 2 { @members[2 * pair].from != @members[2 * pair + 1].from }
  // The frame is rigid, since no pair lies flat.
  claim every pair in 0..@joints.size - 2 {
    is_braced(
      @joints[2 + pair],
      @joints[@members[2 * pair].from],
      @joints[@members[2 * pair + 1].from],
    )
  }
  // Bars keep their lengths, and stay out of the obstacles.
  claim every member in @members {
    spans(member.bar.length, @joints[member.from], @joints[member.to])
  }
  claim every member in @members {
    @lot.obstacle_between(@joints[member.from], @joints[member.to]) is none
  }
  claim every member in @members { @lot.is_clear(@joints[member.from], @joints[member.to]) }
  // Every bar came from the heap, and none is used twice.
  claim every member in @members { @lot.heap.has(member.bar) }
  claim every later in 0..@members.size {
    every earlier in 0..later { @members[earlier].bar != @members[later].bar }
  }

pub fn Frame.new(take lot: Lot) -> Frame {
  claim identical(result.lot, old lot) and result.members.is_empty()

  Frame { joints: [lot.anchors.0, lot.anchors.1], members: [], lot }
}

// Makes the moves in order, and stops at the first that's refused.
pub fn Frame.built(take lot: Lot, moves: [Move]) -> Frame {
  claim identical(result.lot, old lot) and result.pair_count() <= moves.size
  claim every pair in 0..result.pair_count() { result.follows(pair, moves[pair]) }
  claim if moves.get(result.pair_count()) is some(next) { not result.allows(next) }

  var frame = Frame(lot)
  for done, move in moves {
    invariant identical(frame.lot, old lot) and frame.pair_count() == done
    invariant every pair in 0..done { frame.follows(pair, moves[pair]) }

    frame.pin(move) catch _ { break }
  }

  frame
}

// This pair has the move's two bars, on its two joints, and swung to its side. Where they meet
// depends on nothing else.
pub spec fn Frame.follows(self, pair: Int, move: Move) -> Bool {
  0 <= pair < @joints.size - 2
    and max(move.first.joint, move.second.joint) < 2 + pair
    and @members[2 * pair].is_for(move.first)
    and @members[2 * pair + 1].is_for(move.second)
    and stands_out(
      @joints[2 + pair],
      move.side,
      @joints[move.first.joint],
      @joints[move.second.joint],
    )
    and move.tip_on(@joints[move.first.joint], @joints[move.second.joint]) returns tip
    and identical(@joints[2 + pair], tip)
}

// Where the move's two bars would meet, if these were their pins.
pub spec fn Move.tip_on(self, a: Point, b: Point) -> Point fails Misfit {
  require is_nearby(a), is_nearby(b), squared_distance(a, b) >= 0.999

  apex(a, @first.bar.length, b, @second.bar.length, @side)
}

pub fn Frame.pair_count(self) -> Size { @joints.size - anchor_count }

pub fn Frame.is_spare(self, bar: Bar) -> Bool {
  @lot.heap.has(bar) and @members.all(member => member.bar != bar)
}

pub fn Frame.spare_bars(self) -> List<Bar> { @lot.heap.filter(bar => @is_spare(bar)) }

// Where a bar stands in the frame, if it does.
pub fn Frame.member_of(self, bar: Bar) -> Member? {
  @members.first_where(member => member.bar == bar)
}

// The two bars that swung together to make a joint.
pub fn Frame.pair_at(self, joint: Size) -> List<Member> {
  @members.filter(member => member.to == joint)
}

// The later bars that are pinned to a joint.
pub fn Frame.pinned_to(self, joint: Size) -> List<Member> {
  @members.filter(member => member.from == joint)
}

pub fn Frame.nearest_to_hook(self) -> Size {
  claim result < @joints.size
  claim every joint in @joints {
    distance(@joints[result], @lot.hook) <= distance(joint, @lot.hook)
  }

  var nearest: Size = 0
  for joint, at in @joints {
    if distance(at, @lot.hook) < distance(@joints[nearest], @lot.hook) { nearest = joint }
  }

  nearest
}

// The joint that has reached the hook point, if one has.
pub fn Frame.hook_joint(self) -> Size? { @joints.find_where(joint => @lot.is_at_hook(joint)) }

// The move has two different bars that are still in the heap, on two different joints.
pub spec fn Frame.is_pair(self, move: Move) -> Bool {
  (first, second) = (move.first, move.second)
  first.bar != second.bar
    and @lot.heap.has(first.bar)
    and @lot.heap.has(second.bar)
    and (every member in @members { member.bar != first.bar and member.bar != second.bar })
    and first.joint != second.joint
    and max(first.joint, second.joint) < @joints.size
}

// Why the pair makes no triangle, by the distance between its own two pins.
pub spec fn Frame.misfit_of(self, move: Move) -> Misfit? {
  require @is_pair(move)

  span = distance(@joints[move.first.joint], @joints[move.second.joint])
  misfit(span, move.first.bar.length, move.second.bar.length)
}

// The pair meets at a point that's on the lot and away from every joint, with nothing in its way.
pub spec fn Frame.allows(self, move: Move) -> Bool {
  @meeting_point(move) returns tip
    and is_on_lot(tip)
    and (every joint in @joints { are_a_meter_apart(joint, tip) })
    and @lot.obstacle_between(@joints[move.first.joint], tip) is none
    and @lot.obstacle_between(@joints[move.second.joint], tip) is none
}

// Where the move's two bars would meet, if nothing were in the way.
pub fn Frame.meeting_point(self, move: Move) -> Point {
  claim succeeds == (@is_pair(move) and @misfit_of(move) is none)
  claim if @is_pair(move) and @misfit_of(move) is some(reason) { fails Refusal.misfit(reason) }
  claim if fails Refusal.misfit(_) { @is_pair(move) }
  claim never panics

  (first, second) = (move.first, move.second)
  if first.bar == second.bar or not @is_spare(first.bar) or not @is_spare(second.bar) {
    fail Refusal.bar_unavailable
  }

  a = @joints.get(first.joint) else fail Refusal.no_such_joint
  b = @joints.get(second.joint) else fail Refusal.no_such_joint
  if first.joint == second.joint { fail Refusal.same_joint }
  proof apart_both_ways(a, b)
  apex(a, first.bar.length, b, second.bar.length, move.side) catch reason {
    fail Refusal.misfit(reason)
  }
}

// Where the move would put its joint. It fails if the move isn't allowed.
pub fn Frame.check(self, move: Move) -> Point {
  claim succeeds == @allows(move)
  claim if succeeds { identical(result, @meeting_point(move)) }

  tip = @meeting_point(move)
  if tip.y < bounds.bottom - leeway { fail Refusal.underground }
  if not bounds.has(tip) { fail Refusal.out_of_bounds }
  @check_clear(move.first, tip)
  @check_clear(move.second, tip)
  if @joints.find_where(joint => not are_apart(joint, tip)) is some(joint) {
    fail Refusal.crowded(joint)
  }

  tip
}

fn Frame.check_clear(self, arm: Arm, tip: Point) {
  if @lot.obstacle_between(@joints[arm.joint], tip) is some(obstacle) {
    fail Refusal.blocked(obstacle)
  }
}

pub fn Frame.pin(edit self, move: Move) {
  // A pair with room is never refused.
  claim succeeds == (old self).allows(move)

  // A refusal changes nothing, and a new pair moves nothing that was already built.
  claim if fails { identical(self, old self) }
  claim identical(@lot, old @lot)
  claim if succeeds { @joints.size == old @joints.size + 1 }
  claim every i, joint in old @joints { identical(@joints[i], joint) }
  claim every i, member in old @members { @members[i] == member }

  // The two new bars are the ones that were chosen, on the joints and the side that were chosen.
  claim if succeeds { @follows(old @pair_count(), move) }

  tip = @check(move)
  to = @joints.size
  @joints.push(tip)
  @members.push(Member { bar: move.first.bar, from: move.first.joint, to })
  @members.push(Member { bar: move.second.bar, from: move.second.joint, to })
}
