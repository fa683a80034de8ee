// The drawing of one bar, which is the same in the heap and in the frame.
import ./bars { Bar, Gauge }
import ./geometry { Point }
import ./picture { moved_to, turn, units }

table thickness(gauge: Gauge) -> Int {
  :slender => 4
  :medium  => 8
  :stout   => 13
}

// It lies along the x axis, from the origin. Its color is the CSS variable --paint.
pub view Shape(bar: Bar) {
  live outline = "M0 0H{units(F64(bar.length))}"

  <path class="edge" d={@outline} stroke-width={thickness(bar.gauge) + 3}/>
  <path class="paint" d={@outline} stroke-width={thickness(bar.gauge)}/>
  if bar.gauge == :stout { <path class="rivets" d={@outline}/> }
}

// A bar on a pin, which swings to its heading when it appears, and whenever that changes.
pub view Pinned(pin: Point, heading: Point, swings_from: Point, children: view()) {
  <g transform={moved_to(pin)}>
    <g class="turning" style.rotate="{turn(heading)}deg" style.--from="{turn(swings_from)}deg">
      children()
    </g>
  </g>
}
