// The crane as a change would leave it, drawn over the one that stands. If the change is refused,
// it's drawn up to the pair that couldn't be pinned.
import ./bars { Bar }
import ./change { Prospect, Snag }
import ./frame { Frame }
import ./game
import ./geometry { Point }
import ./picture { head_radius, moved_to }
import ./poses
import ./rigging
import ./steel
import ./words

pub view Bars(prospect: Prospect) {
  frame = prospect.frame

  <g class="new-shape" aria-hidden="true">
    for i, member in frame.members key i {
      <g
        class="new-bar"
        class.changed={game.activity.has_picked(member.bar)}
        data-new={words.member_name(member)}
        role="presentation"
        on.click={game.choose(:bar(game.frame.members[i].bar))}
      >
        <Placed
          bar={member.bar}
          pin={frame.joints[member.from]}
          heading={frame.joints[member.to] - frame.joints[member.from]}
        />
      </g>
    }
    if prospect.snag is some(snag) { <RefusedPair frame={frame} snag={snag}/> }
  </g>
}

view Placed(bar: Bar, pin: Point, heading: Point) {
  <steel.Pinned pin={pin} heading={heading} swings_from={heading}>
    <steel.Shape bar={bar}/>
  </steel.Pinned>
}

// Where the refused pair's joint would be, if its bars meet.
fn tip_of(frame: Frame, snag: Snag) -> Point? {
  frame.meeting_point(snag.move) catch _ { return none }
}

view RefusedPair(frame: Frame, snag: Snag) {
  (first, second) = (snag.move.first, snag.move.second)

  for i, (arm, mate) in [(first, second), (second, first)] key i {
    pin = frame.joints[arm.joint]
    heading = match tip_of(frame, snag) {
      some(tip) => tip - pin
      none => poses.straining(pin, arm.bar.length, frame.joints[mate.joint], mate.bar.length)
    }

    <g class="refused-bar"><Placed bar={arm.bar} pin={pin} heading={heading}/></g>
  }
}

// The joints that would move.
pub view Joints(frame: Frame) {
  for joint, at in frame.joints key joint {
    if game.frame.joints.get(joint) == at { continue }
    <g
      class="new-joint"
      transform={moved_to(at)}
      aria-hidden="true"
      role="presentation"
      on.click={game.choose(:joint(joint))}
    >
      <g class="head"><circle r={head_radius}/><text>{words.joint_name(joint)}</text></g>
    </g>
  }
}

pub view Reason(frame: Frame, snag: Snag) {
  if snag.reason is :misfit(reason) {
    <rigging.Gap reason={reason}/>
  } else if tip_of(frame, snag) is some(tip) {
    <g class="reason" aria-hidden="true">
      <rigging.Cross at={tip}/>
      <rigging.Label at={tip} text={words.refusal(snag.reason)}/>
    </g>
  }
}
