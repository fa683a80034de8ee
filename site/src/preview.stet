// Faint marks for what a click or a drop would do, and the bar that's being carried.
import ./game
import ./hand
import ./picture { moved_to, units }
import ./poses
import ./steel

pub view Preview() {
  <g class="preview" aria-hidden="true">
    if hand.preview is some(draft) {
      for i, slot in [draft.first, draft.second] key i {
        arm = slot.arm() else continue
        if slot == game.draft.first or slot == game.draft.second { continue }
        <circle
          class="range"
          transform={moved_to(game.frame.joints[arm.joint])}
          r={units(F64(arm.bar.length))}
        />
      }
      if draft.outlook(game.frame) is :meets(swings) {
        for swing in swings {
          if swing.refusal is none {
            <circle class="landing" transform={moved_to(swing.tip)} r="8"/>
          }
        }
      }
    }
    if hand.carried is some(carried) {
      <g class="carried">
        <steel.Pinned pin={carried.at} heading={poses.upright} swings_from={poses.upright}>
          <steel.Shape bar={carried.bar}/>
        </steel.Pinned>
      </g>
    }
  </g>
}
