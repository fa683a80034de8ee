// The picture of the lot, with the crane in it.
import ./cargo
import ./game
import ./geometry { Point }
import ./picture { moved_to }
import ./scenery { Scenery }

pub view Scene() {
  <svg
    id="scene"
    viewBox="{picture.left} {picture.top} {picture.width} {picture.height}"
    role="group"
    aria-label="The building site"
  >
    <Scenery lot={game.job.lot}/>
    <g transform={moved_to(Point { x: game.job.lot.hook.x, y: cargo.height })}>
      <cargo.Drawing cargo={game.job.cargo}/>
    </g>
  </svg>
}
