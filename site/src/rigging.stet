// The pair in progress, as the picture shows it: how far each bar reaches, and where the two meet
// or by how much they miss.
import ./camera
import ./caption
import ./draft { Swing }
import ./frame { Arm }
import ./game
import ./geometry { Point }
import ./lot { bounds }
import ./picture { across, down, moved_to, touch_radius, units }
import ./poses
import ./steel
import ./triangle { Misfit }
import ./words

fn pin_of(arm: Arm) -> Point { game.frame.joints[arm.joint] }

fn heading(arm: Arm, mate: Arm?) -> Point {
  other = mate else return poses.upright
  if game.outlook is :misfit(_) {
    return poses.straining(pin_of(arm), arm.bar.length, pin_of(other), other.bar.length)
  }

  poses.waiting(pin_of(arm), pin_of(other))
}

pub view LooseBars() {
  live first = game.draft.first.arm()
  live second = game.draft.second.arm()

  if @first is some(arm) { <LooseBar arm={arm} heading={heading(arm, @second)}/> }
  if @second is some(arm) { <LooseBar arm={arm} heading={heading(arm, @first)}/> }
}

view LooseBar(arm: Arm, heading: Point) {
  <g class="loose">
    <circle class="reach" transform={moved_to(pin_of(arm))} r={units(F64(arm.bar.length))}/>
    <steel.Pinned pin={pin_of(arm)} heading={heading} swings_from={Point { y: 1.0 }}>
      <steel.Shape bar={arm.bar}/>
    </steel.Pinned>
  </g>
}

pub view Swings(targets: List<Point>) {
  first = game.draft.first.arm() else return
  second = game.draft.second.arm() else return
  :meets(swings) = game.outlook else return

  for swing in swings {
    <Target swing={swing} pins={(pin_of(first), pin_of(second))} targets={targets}/>
  }
}

// The panel has a button for each swing, which serves the keyboard and screen readers.
view Target(swing: Swing, pins: (Point, Point), targets: List<Point>) {
  <g class="swing" class.refused={swing.refusal is not none} aria-hidden="true">
    <path class="outline" d={picture.path([pins.0, swing.tip, pins.1])}/>
    if swing.refusal is some(reason) {
      <Cross at={swing.tip}/>
      if bounds.has(swing.tip) { <Label at={swing.tip} text={words.refusal(reason)}/> }
    } else {
      <g
        class="target"
        role="presentation"
        transform={moved_to(swing.tip)}
        on.click={game.swing(swing.side)}
      >
        <circle class="touch" r={touch_radius(swing.tip, targets)}/>
        <g class="spot"><circle r="13"/><path d="M-6 0H6M0-6V6"/></g>
      </g>
    }
  </g>
}

pub view Gap(reason: Misfit) {
  live text = match reason {
    :too_short(meters) | :too_uneven(meters) => "Gap: {words.gap(meters)}"
    :flat => "Too flat to be rigid"
  }

  ends = camera.gap_ends()
  zoom = picture.zoom(camera.shown)
  label = caption.beside(ends, @text, camera.shown, camera.label_scale)

  <g class="gap" style.--zoom="{zoom}">
    <path d={picture.path(ends)}/>
    for i, end in ends key i {
      <circle cx={across(end)} cy={down(end)} r={6.0 * zoom}/>
    }
    <text class="label" x={across(label.at)} y={down(label.at)} style.text-anchor={label.anchor}>
      {@text}
    </text>
  </g>
}

pub view Cross(at: Point) {
  <path class="cross" transform={moved_to(at)} d="M-7-7L7 7M7-7L-7 7"/>
}

// It's kept inside the picture, even when what it's about is not.
pub view Label(at: Point, text: Str) {
  <text class="label" x={units(at.x.clamp(2.5, 21.5))} y={units(-(at.y + 0.55).clamp(-0.7, 14.6))}>
    {text}
  </text>
}
