// The load test, as the picture shows it: the load on its cable, and how hard each bar is working.
import ./bars { Bar }
import ./camera
import ./cargo
import ./game
import ./geometry { Point, distance }
import ./hand
import ./load_test { Report }
import ./picture { head_radius, moved_to, touch_radius, units }
import ./sag
import ./strain
import ./tags
import ./verdict
import ./words

// How far below its joint a load hangs, in meters.
const rope = 1.0

fn resting_place() -> Point { Point { x: game.job.lot.hook.x, y: cargo.height } }

pub view Load(joints: List<Point>) {
  live hung_from = game.report.map(report => joints[report.loaded])

  if @hung_from is some(joint) and game.frame.hook_joint() is not none {
    lift = if game.is_lifting { strain.level } else { 0.0 }
    at = resting_place() + (joint - Point { y: rope } - resting_place()) * lift
    <path class="cable" d={picture.path([joint, at])}/>
    <g class="load" transform={moved_to(at)}>
      <g class.swaying={game.is_lifting}><cargo.Drawing cargo={game.job.cargo}/></g>
    </g>
  } else {
    <g class="load" transform={moved_to(resting_place())}>
      <cargo.Drawing cargo={game.job.cargo}/>
    </g>
    if @hung_from is some(joint) { <TrialWeight at={joint}/> }
  }
}

view TrialWeight(at: Point) {
  <g class="trial-weight" transform={moved_to(at)}>
    <path class="cable" d="M0 0V30"/>
    <path d="M-22 30H22L30 60H-30Z"/>
    <text y="51">{words.kilograms(game.job.weight)}</text>
  </g>
}

// A tag picks its bar. It's drawn over the joints, so it passes on a press that one of them would
// get.
fn press_tag(bar: Bar, joints: [Point], event: PointerEvent) {
  at = hand.on_lot(event) else return
  pressed = joints.find_where(joint => {
    units(distance(at, joint)) <= max(touch_radius(joint, joints), head_radius * camera.label_scale)
  })

  game.choose(if pressed is some(joint) { :joint(joint) } else { :bar(bar) })
}

// The tags are laid out for the frame as it will settle, and ride there on their bars.
pub view Tags(report: Report, shape: sag.Shape) {
  live settled = sag.under_load(game.frame, report, 1.0)
  live laid_out = tags.lay_out(report, @settled, game.job.lot.hook, camera.label_scale)

  for tag in @laid_out.filter_map(tag => tag).sorted_by(tag => tag.bar) {
    (reading, pill) = (report.readings[tag.bar], tags.pill(report, tag.bar))
    (name, shows_name) = (words.member_name(reading.member), tags.shows_name(report, tag.bar))
    <g
      class="tag {verdict.sense(reading.force)}"
      class.worst={shows_name}
      data-bar={name}
      role="presentation"
      on.click={press_tag(reading.member.bar, shape.joints, event)}
      transform={moved_to(tags.middle_of(tag, shape, @settled, strain.level))}
    >
      <g>
        <rect
          x={-pill.width / 2.0}
          y={-pill.height / 2.0}
          width={pill.width}
          height={pill.height}
          rx={pill.height / 2.0}
        />
        <text>
          if shows_name { "{name} {reading.percent()}%" } else { "{reading.percent()}%" }
        </text>
      </g>
    </g>
  }
}

pub view Legend() {
  <g class="legend" transform="translate(770 -596)">
    <path class="push" d="M0 0h26"/>
    <text x="36">"push"</text>
    <path class="pull" d="M108 0h26"/>
    <text x="144">"pull"</text>
  </g>
}
