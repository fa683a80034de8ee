// How the page names things, and what it says when it refuses a pair.
import ./bars { Bar }
import ./change { Change, Snag }
import ./draft { Draft, Swing }
import ./frame { Frame, Member, Refusal }
import ./geometry { Point, distance }
import ./lot { hook_radius }
import ./triangle { Misfit }

pub fn joint_name(joint: Size) -> Text { "{Char(u8('A' + joint))}" }

pub fn member_name(member: Member) -> Text { joint_name(member.from) + joint_name(member.to) }

pub fn bar_name(bar: Bar) -> Text { "{bar.length} m {bar.gauge.name}" }

pub fn kilograms(amount: Int) -> Text { "{amount.with_commas()} kg" }

// A real gap never reads as zero.
pub fn gap(meters: F64) -> Text {
  if meters < 0.005 { "under 0.01 m" } else { "{meters.to_fixed(2)} m" }
}

pub fn misfit(reason: Misfit) -> Text {
  match reason {
    :too_short(meters) =>
      "These bars can't meet. Even end to end, they leave a gap of {gap(meters)}."
    :too_uneven(meters) =>
      "These bars can't meet. The long one overshoots, leaving a gap of {gap(meters)}."
    :flat => "These bars meet only in a straight line, or very nearly, which wouldn't be rigid."
  }
}

pub fn refusal(reason: Refusal) -> Text {
  match reason {
    :bar_unavailable => "That bar isn't in the heap"
    :no_such_joint | :same_joint => "Needs two joints"
    :misfit(_) => "Makes no triangle"
    :underground => "Below the street"
    :out_of_bounds => "Off the site"
    :blocked(obstacle) => if obstacle.kind == :wires {
      "Too near the wires"
    } else {
      "Hits a building"
    }
    :crowded(joint) => "Too close to joint {joint_name(joint)}"
  }
}

// A miss is never rounded down to the ring's own half meter.
const least_miss = hook_radius + 0.1

pub fn nearness(frame: Frame, point: Point) -> Text {
  if frame.lot.is_at_hook(point) { return "At the hook point" }
  "{max(distance(point, frame.lot.hook), least_miss).to_fixed(1)} m from the hook point"
}

// Names a swing by where it ends up, compared with the other one.
pub fn swing_name(swing: Swing, other: Swing) -> Text {
  step = swing.tip - other.tip
  if step.y.abs() * 2.0 >= step.x.abs() {
    return if step.y > 0.0 { "Swing up" } else { "Swing down" }
  }

  if step.x > 0.0 { "Swing right" } else { "Swing left" }
}

// What to choose next, while the pair is unfinished.
pub fn prompt(draft: Draft) -> Text {
  for slot in [draft.first, draft.second] {
    match (slot.bar, slot.joint) {
      (some(bar), none) => return "Pick a joint to pin the {bar_name(bar)} bar to."
      (none, some(joint)) => return "Pick a bar to pin to joint {joint_name(joint)}."
      else => {}
    }
  }

  if draft.first.bar is none and draft.second.bar is none { return "Pick a bar from the heap." }
  "Pick another bar, to swing and meet it."
}

// A bar of the crane is known by its place too, as in "BD (8 m medium)".
pub fn bar_in(frame: Frame, bar: Bar) -> Text {
  member = frame.member_of(bar) else return "the {bar_name(bar)} bar"
  "{member_name(member)} ({bar_name(bar)})"
}

pub fn what_changes(frame: Frame, change: Change) -> Text {
  (first, second) = (bar_in(frame, change.bar), bar_in(frame, change.replacement))
  if frame.is_spare(change.replacement) { return "{first} would be replaced by {second}." }
  "{first} and {second} would exchange places."
}

// As in "CD, CE and CF".
fn listed(names: [Text]) -> Text {
  if names.size < 2 { return names.join("") }
  "{names[..names.size - 1].join(", ")} and {names[names.size - 1]}"
}

// Names the pair that made a joint, and any bars that keep it from coming down.
pub fn what_comes_down(frame: Frame, joint: Size) -> Text {
  pair = listed(frame.pair_at(joint).map(member => bar_in(frame, member.bar)))
  in_the_way = frame.pinned_to(joint).map(member_name)
  if in_the_way.is_empty() { return "{pair} would go back to the heap." }
  "{pair} can't come down while {listed(in_the_way)} {if in_the_way.size == 1 { "is" } else { "are" }}"
    + " pinned to joint {joint_name(joint)}."
}

// `frame` is all that could be pinned before the snag.
pub fn stopped_at(frame: Frame, snag: Snag) -> Text {
  why = if snag.reason is :misfit(reason) { misfit(reason) } else { "{refusal(snag.reason)}." }
  "Joint {joint_name(frame.joints.size)} couldn't be pinned. {why}"
}
