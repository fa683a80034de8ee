// The picture of the lot, with the crane in it.
import ./cargo
import ./crane
import ./game
import ./geometry { Point }
import ./picture { moved_to }
import ./rigging
import ./scenery { Scenery }

// Every point in the picture that can be pressed.
fn targets() -> List<Point> {
  :meets(swings) = game.outlook else return game.frame.joints
  game.frame.joints + swings.filter(swing => swing.refusal is none).map(swing => swing.tip)
}

pub view Scene() {
  <svg
    id="scene"
    viewBox="{picture.left} {picture.top} {picture.width} {picture.height}"
    role="group"
    aria-label="The building site"
  >
    <Scenery lot={game.job.lot}/>
    <g transform={moved_to(Point { x: game.job.lot.hook.x, y: cargo.height })}>
      <cargo.Drawing cargo={game.job.cargo}/>
    </g>
    <crane.Members frame={game.frame}/>
    <rigging.LooseBars/>
    <rigging.Outcome targets={targets()}/>
    <crane.Joints joints={game.frame.joints} targets={targets()}/>
  </svg>
}
