// A bar is thinner than a finger, so a press beside it counts too. Where bars are close together,
// it goes to the nearest.
import ./bars { Bar }
import ./frame { Member }
import ./game
import ./geometry { Point, distance_to_line }
import ./hand
import ./picture
import ./sag

// A bar that bows or breaks is followed by this many straight lines.
const pieces = 6

// Where a bar of the crane is drawn, or a piece of one.
data Line { bar: Bar, from: Point, to: Point }

fn line_of(member: Member, joints: [Point]) -> Line {
  Line { bar: member.bar, from: joints[member.from], to: joints[member.to] }
}

fn standing_lines(shape: sag.Shape) -> List<Line> {
  if not game.is_testing {
    return shape.members.map(member => line_of(member, shape.joints))
  }

  var lines = List<Line>()
  for i in 0..shape.members.size {
    span = shape.span(i)
    points = List.filled_by(pieces + 1, at => span.point_at(F64(at) / F64(pieces)))
    for at in 0..pieces {
      lines.push(Line { bar: span.bar, from: points[at], to: points[at + 1] })
    }
  }

  lines
}

// A bar of a change's new shape counts as the one that has its name in the crane.
fn new_lines() -> List<Line> {
  frame = (game.prospect else return []).frame
  game.frame.members[..frame.members.size].map(member => line_of(member, frame.joints))
}

fn pick_nearest(lines: [Line], event: PointerEvent) {
  at = hand.on_lot(event) else return
  nearest = lines.min_by(line => distance_to_line(at, line.from, line.to)) else return
  game.choose(:bar(nearest.bar))
}

pub view Margins(shape: sag.Shape) {
  live lines = standing_lines(shape) + new_lines()

  <path
    class="margins"
    role="presentation"
    d={@lines.map(line => picture.path([line.from, line.to])).join("")}
    on.click={pick_nearest(@lines, event)}
  />
}
