// The drawing of one bar, which is the same in the heap and in the frame.
import ./bars { Bar, Gauge }
import ./geometry { Point, direction }
import ./picture { moved_to, turn, units }

table thickness(gauge: Gauge) -> Int {
  :slender => 4
  :medium  => 8
  :stout   => 13
}

// A bar whose ends have been pushed together bows, and one whose ends have been pulled apart
// breaks.
fn outline(length: F64, give: F64) -> Text {
  span = length + give
  if give < 0.0 {
    return "M0 0Q{units(span / 2.0)} {units(-2.0 * rise(span, give))} {units(span)} 0"
  }

  if give == 0.0 { return "M0 0H{units(span)}" }
  (half, kink) = (units(length / 2.0), units(give * kink_per_give))
  "M0 0l{half} {kink}M{units(span)} 0l{-half} {-kink}"
}

const kink_per_give = 2.5

// A parabola that rises this far is as long as the bar.
fn rise(span: F64, give: F64) -> F64 { (3.0 * span * -give / 8.0).sqrt() }

// How far that outline is above the straight line between its ends, this share of the way along.
fn bend(length: F64, give: F64, share: F64) -> F64 {
  span = length + give
  if give < 0.0 { return 4.0 * rise(span, give) * share * (1.0 - share) }
  (half, kink) = (length / 2.0, give * kink_per_give)
  if share * span <= half { return -kink * share * span / half }
  if (1.0 - share) * span <= half { kink * (1.0 - share) * span / half } else { 0.0 }
}

// A bar that's drawn between two joints, which have moved `give` further apart than its length.
pub data Span { bar: Bar, from: Point, to: Point, give: F64 }

// It's -1 for a bar that points left, which is flipped so that it too bows away from the roofs
// below.
pub fn Span.flip(self) -> Int {
  if @to.x < @from.x { -1 } else { 1 }
}

// The point that's this share of the way along the bar, as it's drawn.
pub fn Span.point_at(self, share: F64) -> Point {
  (forward, length) = (direction(@from, @to), F64(@bar.length))
  upward = Point { x: -forward.y, y: forward.x } * F64(@flip())
  @from + forward * ((length + @give) * share) + upward * bend(length, @give, share)
}

// It lies along the x axis, from the origin. Its color is the CSS variable --paint.
pub view Shape(bar: Bar, give: F64 = 0.0) {
  live path = outline(F64(bar.length), give)

  <path class="edge" d={@path} stroke-width={thickness(bar.gauge) + 3}/>
  <path class="paint" d={@path} stroke-width={thickness(bar.gauge)}/>
  if bar.gauge == :stout { <path class="rivets" d={@path}/> }
}

// A bar on a pin, which swings to its heading when it appears, and whenever that changes.
pub view Pinned(pin: Point, heading: Point, swings_from: Point, children: view()) {
  <g transform={moved_to(pin)}>
    <g class="turning" style.rotate="{turn(heading)}deg" style.--from="{turn(swings_from)}deg">
      children()
    </g>
  </g>
}
