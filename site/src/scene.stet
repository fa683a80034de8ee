// The picture of the lot, with the crane in it.
import ./camera
import ./crane
import ./game
import ./geometry { Point }
import ./loading
import ./margins { Margins }
import ./new_shape
import ./picture
import ./preview { Preview }
import ./refusals
import ./rigging
import ./sag
import ./scenery { Scenery }
import ./strain

// Every point in the picture that can be pressed.
fn targets() -> List<Point> {
  :meets(swings) = game.outlook else return game.frame.joints
  game.frame.joints + swings.filter(swing => swing.refusal is none).map(swing => swing.tip)
}

pub view Scene() {
  live shape = if game.report is some(report) {
    sag.under_load(game.frame, report, strain.level)
  } else {
    sag.at_rest(game.frame)
  }

  <svg
    id="scene"
    viewBox={picture.view_box(camera.shown)}
    style.--label-scale="{camera.label_scale}"
    role="group"
    aria-label="The building site"
  >
    <Scenery lot={game.job.lot} shown={camera.shown}/>
    <Margins shape={@shape}/>
    <crane.Members frame={game.frame} shape={@shape}/>
    <loading.Load joints={@shape.joints}/>
    if game.prospect is some(prospect) { <new_shape.Bars prospect={prospect}/> }
    <rigging.LooseBars/>
    <rigging.Swings targets={targets()}/>
    <Preview/>
    <crane.Joints joints={@shape.joints} targets={targets()}/>
    // These come after the joints, which could otherwise hide them.
    if game.prospect is some(prospect) {
      <new_shape.Joints frame={prospect.frame}/>
      if prospect.snag is some(snag) { <new_shape.Reason frame={prospect.frame} snag={snag}/> }
    }
    if game.gap is some(gap) { <refusals.Gap gap={gap}/> }
    if game.report is some(report) {
      <loading.Tags report={report} shape={@shape}/>
      <loading.Legend/>
    }
  </svg>
}
