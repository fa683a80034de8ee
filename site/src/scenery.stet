// All that's in the picture before the first bar goes up. Its colors are in scenery.css.
import ./geometry { Area, Point }
import ./lot { Lot, hook_radius }
import ./picture { moved_to, units }

const skyline =
  "M-20 0V-150h50v-40h46v70h38v-120h14v-26h6v26h34v90h52v-50l30-26 30 26v84h44v-170h62"
    + "v120h40v-44h56v96h36v-150h10l12-60 12 60h10v110h58v-66h64v50h34v-130h58v104h44v-40l26-22 26 22"
    + "v80h40v-64h68V0Z"

pub view Scenery(lot: Lot, shown: Area) {
  <g aria-hidden="true">
    <Sky shown={shown}/>
    for i, obstacle in lot.obstacles key i {
      match obstacle.kind {
        :house => <House area={obstacle.area}/>
        :tower => <Tower area={obstacle.area}/>
        :wires => <Wires area={obstacle.area} shown={shown}/>
      }
    }
    <Street shown={shown}/>
    <Footing anchor={lot.anchors.0}/>
    <Footing anchor={lot.anchors.1}/>
    <HookPoint at={lot.hook}/>
  </g>
}

view Sky(shown: Area) {
  <defs>
    <linearGradient id="sky" x2="0" y2="1">
      <stop class="sky-top"/>
      <stop class="sky-bottom" offset="1"/>
    </linearGradient>
    <pattern id="meters" width="40" height="40" patternUnits="userSpaceOnUse">
      <path class="grid" d="M0 40V0H40"/>
    </pattern>
    <pattern
      id="hazard"
      width="16"
      height="16"
      patternUnits="userSpaceOnUse"
      patternTransform="rotate(45)"
    >
      <rect class="hazard" width="7" height="16"/>
    </pattern>
  </defs>
  <rect
    x={units(shown.left)}
    y={units(-shown.top)}
    width={units(shown.width())}
    height={units(shown.top)}
    fill="url(#sky)"
  />
  <circle class="sun" cx="890" cy="-300" r="52"/>
  <path class="cloud" d="M60-500a22 22 0 0 1 24-22a32 32 0 0 1 60-6a24 24 0 0 1 34 28Z"/>
  <path class="cloud" d="M730-540a18 18 0 0 1 22-18a26 26 0 0 1 50-2a18 18 0 0 1 26 20Z"/>
  <path class="skyline" d={skyline}/>
  <rect x="-20" y="-620" width="1000" height="620" fill="url(#meters)"/>
}

view Street(shown: Area) {
  (left, width) = (units(shown.left), units(shown.width()))

  <rect class="street" x={left} width={width} height={units(-shown.bottom)}/>
  <rect class="curb" x={left} width={width} height="5"/>
  for meter in 0..=24 by 2 {
    <text class="ruler" x={units(F64(meter))} y="27">
      if meter == 0 { "0 m" } else { "{meter}" }
    </text>
  }
}

// A building fills its area exactly, so what looks solid is what's in the way.
view Walls(area: Area, children: view()) {
  <g class="obstacle" transform={moved_to(Point { x: area.left, y: area.top })}>
    <rect class="wall" width={units(area.right - area.left)} height={units(area.top)}/>
    children()
  </g>
}

view House(area: Area) {
  live width = units(area.right - area.left)

  <g class="house">
    <Walls area={area}>
      <rect class="roof" width={@width} height="22"/>
      <path class="tiles" d="M0 7H{@width}M6 15H{@width}"/>
      <Windows width={@width} height={units(area.top)} pitch={52.0}/>
    </Walls>
  </g>
}

view Tower(area: Area) {
  live width = units(area.right - area.left)

  <g class="tower">
    <Walls area={area}>
      <rect class="roof" width={@width} height="12"/>
      <Windows width={@width} height={units(area.top)} pitch={42.0}/>
    </Walls>
  </g>
}

// Rows of windows, one every `pitch`, with a door on the street.
view Windows(width: F64, height: F64, pitch: F64) {
  live columns = (width / pitch).to_int_clamped(1, 20)
  live rows = ((height - 70.0) / pitch).to_int_clamped(0, 20)
  live spacing = width / F64(@columns)

  for row in 0..@rows {
    for column in 0..@columns {
      <rect
        class="window"
        class.lit={(row * 5 + column * 3) % 7 < 3}
        x={(F64(column) + 0.5) * @spacing - 10.0}
        y={34.0 + F64(row) * pitch}
        width="20"
        height={pitch / 2.0}
        rx="2"
      />
    }
  }
  <path class="door" d="M{width / 2.0 - 12.0} {height}v-28a12 12 0 0 1 24 0v28Z"/>
}

// The wires run toward the viewer, and hang from a gantry above the picture.
view Wires(area: Area, shown: Area) {
  live width = units(area.right - area.left)
  live height = units(area.top - area.bottom)
  live above = units(shown.top - area.top) + 2.0

  <g class="obstacle" transform={moved_to(Point { x: area.left, y: area.top })}>
    <rect
      class="keep-out"
      y={-@above}
      width={@width}
      height={@height + @above}
      fill="url(#hazard)"
    />
    <g transform="translate({@width / 2.0} {@height - 70.0})">
      mast_top = 62.0 - @height - @above
      <path class="gantry" d="M-9 0V{mast_top}M9 0V{mast_top}M-48 0H48L9-26H-9Z"/>
      for x in [-42, 0, 42] {
        <path class="gantry" d="M{x} 0v26m-6-18h12m-12 6h12m-12 6h12"/>
        <circle class="wire" cx={x} cy="30" r="5"/>
      }
      <text class="warning-sign" y="58">"LIVE WIRES"</text>
    </g>
  </g>
}

view Footing(anchor: Point) {
  <g transform={moved_to(anchor)}>
    <path class="bracket" d="M-7-4L-19 14H19L7-4Z"/>
    <rect class="footing" x="-27" y="12" width="54" height="8" rx="1"/>
  </g>
}

// How far above the hook point its words have their baseline, in the picture's units.
pub const hook_words_rise = 30.0

view HookPoint(at: Point) {
  <g class="hook-point" transform={moved_to(at)}>
    <circle class="halo" r={units(hook_radius)}/>
    <circle class="ring" r={units(hook_radius)}/>
    <path d="M-6 0H6M0-6V6"/>
    <text y={-hook_words_rise}>"HOOK POINT"</text>
  </g>
}
