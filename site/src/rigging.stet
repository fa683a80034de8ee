// The pair in hand, as the picture shows it: how far each bar reaches, and where the two meet.
import ./draft { Swing }
import ./frame { Arm }
import ./game
import ./geometry { Point }
import ./lot { bounds }
import ./picture { moved_to, touch_radius, units }
import ./poses
import ./refusals
import ./steel

pub view LooseBars() {
  live first = game.draft.first.arm()
  live second = game.draft.second.arm()

  if @first is some(arm) { <LooseBar arm={arm} mate={@second}/> }
  if @second is some(arm) { <LooseBar arm={arm} mate={@first}/> }
}

view LooseBar(arm: Arm, mate: Arm?) {
  pose = poses.held(arm, mate, game.outlook, game.frame.joints)

  <g class="loose">
    <circle class="reach" transform={moved_to(pose.pin)} r={units(F64(pose.bar.length))}/>
    <steel.Pinned pin={pose.pin} heading={pose.heading} swings_from={Point { y: 1.0 }}>
      <steel.Shape bar={pose.bar}/>
    </steel.Pinned>
  </g>
}

pub view Swings(targets: List<Point>) {
  first = game.draft.first.arm() else return
  second = game.draft.second.arm() else return
  :meets(swings) = game.outlook else return
  pins = (game.frame.joints[first.joint], game.frame.joints[second.joint])

  for swing in swings { <Target swing={swing} pins={pins} targets={targets}/> }
}

// The panel has a button for each swing, which serves the keyboard and screen readers.
view Target(swing: Swing, pins: (Point, Point), targets: List<Point>) {
  <g class="swing" class.refused={swing.refusal is not none} aria-hidden="true">
    <path class="outline" d={picture.path([pins.0, swing.tip, pins.1])}/>
    if swing.refusal is some(reason) {
      <refusals.Cross at={swing.tip}/>
      if bounds.has(swing.tip) { <refusals.Label at={swing.tip} reason={reason}/> }
    } else {
      <g
        class="target"
        role="presentation"
        transform={moved_to(swing.tip)}
        on.click={game.swing(swing.side)}
      >
        <circle class="touch" r={touch_radius(swing.tip, targets)}/>
        <g class="spot"><circle r="13"/><path d="M-6 0H6M0-6V6"/></g>
      </g>
    }
  </g>
}
