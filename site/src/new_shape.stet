// The crane as a change would leave it, drawn over the one that stands. If the change is refused,
// it's drawn up to the pair that couldn't be pinned.
import ./bars { Bar }
import ./change { Prospect, Snag }
import ./frame { Frame }
import ./game
import ./geometry { Point }
import ./picture { head_radius, moved_to }
import ./poses
import ./refusals
import ./steel
import ./words

pub view Bars(prospect: Prospect) {
  frame = prospect.frame

  <g class="new-shape" aria-hidden="true">
    for i, member in frame.members key i {
      <g
        class="new-bar"
        class.changed={game.activity.has_picked(member.bar)}
        data-new={words.member_name(member)}
        role="presentation"
        on.click={game.choose(:bar(game.frame.members[i].bar))}
      >
        <Placed
          bar={member.bar}
          pin={frame.joints[member.from]}
          heading={frame.joints[member.to] - frame.joints[member.from]}
        />
      </g>
    }
    if prospect.snag is some(snag) {
      for i, pose in poses.refused(snag.move, frame) key i {
        <g class="refused-bar"><Placed bar={pose.bar} pin={pose.pin} heading={pose.heading}/></g>
      }
    }
  </g>
}

view Placed(bar: Bar, pin: Point, heading: Point) {
  <steel.Pinned pin={pin} heading={heading} swings_from={heading}>
    <steel.Shape bar={bar}/>
  </steel.Pinned>
}

// The joints that would move.
pub view Joints(frame: Frame) {
  for joint, at in frame.joints key joint {
    if game.frame.joints.get(joint) == at { continue }
    <g
      class="new-joint"
      transform={moved_to(at)}
      aria-hidden="true"
      role="presentation"
      on.click={game.choose(:joint(joint))}
    >
      <g class="head"><circle r={head_radius}/><text>{words.joint_name(joint)}</text></g>
    </g>
  }
}

// Why there's no room for the refused pair's joint. One whose bars can't meet has a gap instead.
pub view Reason(frame: Frame, snag: Snag) {
  tip = frame.meeting_point(snag.move) catch _ { return }

  <g class="reason" aria-hidden="true">
    <refusals.Cross at={tip}/>
    <refusals.Label at={tip} reason={snag.reason}/>
  </g>
}
