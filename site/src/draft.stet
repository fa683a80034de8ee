// The pair that the player is putting together. Its two bars and two joints can be chosen in any
// order.
import ./bars { Bar }
import ./frame { Arm, Frame, Move, Refusal }
import ./geometry { Point }
import ./triangle { Misfit, Side }

pub data Slot { bar: Bar? = none, joint: Size? = none }

pub fn Slot.arm(self) -> Arm? { Arm { bar: try @bar, joint: try @joint } }

pub data Draft { first: Slot = Slot {}, second: Slot = Slot {} }

pub fn Draft.holding(move: Move) -> Draft {
  Draft {
    first: Slot { bar: move.first.bar, joint: move.first.joint },
    second: Slot { bar: move.second.bar, joint: move.second.joint },
  }
}

pub type Choice = bar(Bar) | joint(Size)

pub fn Choice.is_on_offer(self, frame: Frame) -> Bool {
  match self {
    :bar(bar) => frame.is_spare(bar)
    :joint(joint) => joint < frame.joints.size
  }
}

pub fn Draft.has(self, choice: Choice) -> Bool {
  match choice {
    :bar(bar) => @first.bar == bar or @second.bar == bar
    :joint(joint) => @first.joint == joint or @second.joint == joint
  }
}

// Choosing a thing again lets go of it. Once both places are full, a new choice replaces the
// second, so that it's quick to try one bar after another.
pub fn Draft.choose(edit self, choice: Choice) {
  // A bar or a joint that's been left alone in the second place is the next to get its partner.
  is_second_next = @first == Slot {} and @second != Slot {}
  match choice {
    :bar(bar) => toggle(edit @first.bar, edit @second.bar, bar, is_second_next)
    :joint(joint) => toggle(edit @first.joint, edit @second.joint, joint, is_second_next)
  }
}

fn toggle<T: Equal + Copy>(edit first: T?, edit second: T?, take chosen: T, is_second_next: Bool) {
  if first == chosen {
    first = none
  } else if second == chosen {
    second = none
  } else if second is none and is_second_next {
    second = chosen
  } else if first is none {
    first = chosen
  } else {
    second = chosen
  }
}

// Puts a bar straight onto a joint, in place of any that's there.
pub fn Draft.place(edit self, bar: Bar, joint: Size) {
  if @has(:bar(bar)) { @choose(:bar(bar)) }
  is_first = @first.joint == joint or (@second.joint != joint and @first.arm() is none)
  if is_first { @first = Slot { bar, joint } } else { @second = Slot { bar, joint } }
}

pub fn Draft.has_both_bars(self) -> Bool { @first.bar is not none and @second.bar is not none }

pub fn Draft.swap_bars(edit self) { (@first.bar, @second.bar) = (@second.bar, @first.bar) }

pub fn Draft.move(self, side: Side) -> Move? {
  Move { first: try @first.arm(), second: try @second.arm(), side }
}

// One of the two places where a pair can meet, and why it can't be pinned there, if it can't.
pub data Swing { key side: Side, tip: Point, refusal: Refusal? }

pub type Outlook = unfinished | misfit(Misfit) | meets(List<Swing>)

// What would come of this pair. The higher swing is first, or the left if they're side by side.
pub fn Draft.outlook(self, frame: Frame) -> Outlook {
  // A pair that makes no triangle is given its own gap, and no other pair is said to miss.
  claim if @move(:left) is some(move) and frame.is_pair(move) {
    match frame.misfit_of(move) {
      some(reason) => identical(result, Outlook.misfit(reason))
      none => result is :meets(_)
    }
  } else {
    result is :unfinished
  }

  var swings = List<Swing>()
  for side in Side.all {
    move = @move(side) else return :unfinished
    tip = frame.meeting_point(move) catch refusal {
      return if refusal is :misfit(reason) { :misfit(reason) } else { :unfinished }
    }

    swings.push(Swing { side, tip, refusal: refusal_of(frame, move) })
  }

  :meets(swings.sorted_by(swing => swing.tip.x - 2.0 * swing.tip.y))
}

fn refusal_of(frame: Frame, move: Move) -> Refusal? {
  claim (result is none) == frame.allows(move)

  _ = frame.check(move) catch refusal { return refusal }
  none
}
