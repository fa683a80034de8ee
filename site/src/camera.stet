// How much of the street the picture shows, and how large its labels are.
import ./frame { Arm }
import ./game
import ./geometry { Point }
import ./picture
import ./poses

// The picture steps back for as long as a gap would be outside it.
pub live shown = picture.around(gap_ends())

// A load test's tags are laid out for the usual picture.
tested claim if game.report is not none { @shown == picture.usual }

// A smaller picture has larger labels. The style sheets read this as --label-scale.
pub var label_scale = scale_for_window()

// The two ends of the pair in hand, or of the one that stops a change, if it makes no triangle.
pub fn gap_ends() -> List<Point> {
  if game.prospect is some(prospect) and prospect.snag is some(snag) and snag.reason is :misfit(_) {
    return ends_of(snag.move.first, snag.move.second, prospect.frame.joints)
  }

  if game.outlook is not :misfit(_) { return [] }
  (some(first), some(second)) = (game.draft.first.arm(), game.draft.second.arm()) else return []
  ends_of(first, second, game.frame.joints)
}

fn ends_of(first: Arm, second: Arm, joints: [Point]) -> List<Point> {
  poses.nearest_ends(joints[first.joint], first.bar.length, joints[second.joint], second.bar.length)
}

// These are the sizes at which style.css changes the layout.
const upright_phone = "(max-width: 560px) and (orientation: portrait)"
const sideways_phone = "(max-width: 1000px) and (max-height: 500px) and (orientation: landscape)"

fn scale_for_window() -> F64 {
  if Window.matches_media(upright_phone) or Window.matches_media(sideways_phone) { return 1.8 }
  if Window.matches_media("(max-width: 900px)") { 1.3 } else { 1.0 }
}

task follow_window {
  loop {
    await Window.wait_for(["resize"])
    @label_scale = scale_for_window()
  }
}
