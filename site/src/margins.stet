// A bar is thinner than a finger, so a press beside it counts too. Where bars are close together,
// it goes to the nearest.
import ./bars { Bar }
import ./frame { Member }
import ./game
import ./geometry { Point, distance_to_line }
import ./hand
import ./picture

// Where a bar of the crane is drawn.
data Line { bar: Bar, from: Point, to: Point }

fn lines_between(joints: [Point], members: [Member]) -> List<Line> {
  members.map(member => Line { bar: member.bar, from: joints[member.from], to: joints[member.to] })
}

fn pick_nearest(lines: [Line], event: PointerEvent) {
  at = hand.on_lot(event) else return
  nearest = lines.min_by(line => distance_to_line(at, line.from, line.to)) else return
  game.choose(:bar(nearest.bar))
}

// A bar of a change's new shape counts as the one that has its name in the crane.
fn new_lines() -> List<Line> {
  frame = (game.prospect else return []).frame
  lines_between(frame.joints, game.frame.members[..frame.members.size])
}

// `joints` are where the crane's are drawn, which under a load isn't where they were pinned.
pub view Margins(joints: List<Point>) {
  live lines = lines_between(joints, game.frame.members) + new_lines()

  <path
    class="margins"
    role="presentation"
    d={@lines.map(line => picture.path([line.from, line.to])).join("")}
    on.click={pick_nearest(@lines, event)}
  />
}
