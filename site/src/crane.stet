// The frame as it stands: its bars, which can be picked for a change, and the joints that more can
// be pinned to.
import ./frame { Frame, anchor_count }
import ./game
import ./geometry { Point }
import ./hand
import ./picture { head_radius, moved_to, touch_radius }
import ./poses
import ./sag
import ./steel
import ./verdict
import ./words

pub view Members(frame: Frame, shape: sag.Shape) {
  for i, member in frame.members key (game.serials.of_joint[member.to], i % 2) {
    span = shape.span(i)
    mate = frame.members[i ^ 1]
    reading = game.report.map(report => report.readings[i])
    <g
      class="member {reading.map(it => verdict.sense(it.force)) else "unloaded"}"
      class.faded={game.prospect is not none}
      style.--share="{min(reading?.percent() else 0, 100)}%"
      data-name={words.member_name(member)}
      role="button"
      tabindex="0"
      aria-label="Bar {words.bar_in(frame, member.bar)}"
      aria-pressed={game.activity.has_picked(member.bar)}
      on.click={game.choose(:bar(member.bar))}
      on.keydown.enter={game.choose(:bar(member.bar))}
      on.keydown.space.prevent={game.choose(:bar(member.bar))}
    >
      <path class="glow" d={picture.path([span.from, span.to])}/>
      <steel.Pinned
        pin={span.from}
        heading={span.to - span.from}
        swings_from={poses.waiting(span.from, shape.joints[mate.from])}
      >
        <g transform="scale(1 {span.flip()})"><steel.Shape bar={span.bar} give={span.give}/></g>
      </steel.Pinned>
    </g>
  }
}

// `targets` is every point in the picture that can be pressed.
pub view Joints(joints: List<Point>, targets: List<Point>) {
  for joint, at in joints key game.serials.of_joint[joint] {
    <g
      class="joint"
      class.made={joint >= anchor_count}
      class.faded={game.prospect is some(prospect) and prospect.frame.joints.get(joint) != at}
      transform={moved_to(at)}
      role="button"
      tabindex="0"
      aria-label="Joint {words.joint_name(joint)}"
      aria-pressed={game.draft.has(:joint(joint))}
      on.click={game.choose(:joint(joint))}
      on.pointerenter={hand.hover(:joint(joint), event)}
      on.pointerleave={hand.leave()}
      on.keydown.enter={game.choose(:joint(joint))}
      on.keydown.space.prevent={game.choose(:joint(joint))}
    >
      <circle class="touch" r={touch_radius(at, targets)}/>
      <g class="head">
        <circle r={head_radius}/>
        <text>{words.joint_name(joint)}</text>
      </g>
    </g>
  }
}
