// How the picture marks a pair that can't be pinned, whether it's in hand or stops a change.
import ./camera
import ./caption
import ./frame { Refusal }
import ./geometry { Point }
import ./picture { across, down, moved_to }
import ./poses
import ./words

pub view Gap(gap: poses.Gap) {
  live text = match gap.reason {
    :too_short(meters) | :too_uneven(meters) => "Gap: {words.gap(meters)}"
    :flat => "Too flat to be rigid"
  }

  zoom = picture.zoom(camera.shown)
  label = caption.beside(gap.ends, @text, camera.shown, camera.label_scale)

  <g class="gap" style.--zoom="{zoom}">
    <path d={picture.path(gap.ends)}/>
    for i, end in gap.ends key i {
      <circle cx={across(end)} cy={down(end)} r={6.0 * zoom}/>
    }
    <text class="label" x={across(label.at)} y={down(label.at)} style.text-anchor={label.anchor}>
      {@text}
    </text>
  </g>
}

// These two mark where a pair would meet, if it had room there.
pub view Cross(at: Point) {
  <path class="cross" transform={moved_to(at)} d="M-7-7L7 7M7-7L-7 7"/>
}

pub view Label(at: Point, reason: Refusal) {
  place = caption.above(at)

  <text class="label" x={across(place)} y={down(place)}>{words.refusal(reason)}</text>
}
