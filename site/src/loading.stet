// The load test, as the picture shows it: the load on its cable, and how hard each bar is working.
import ./cargo
import ./game
import ./geometry { Point, midpoint }
import ./load_test { Report }
import ./picture { moved_to }
import ./verdict
import ./words

// How far below its joint a load hangs, in meters.
const rope = 1.0

fn resting_place() -> Point { Point { x: game.job.lot.hook.x, y: cargo.height } }

pub view Load(joints: List<Point>) {
  live hung_from = game.report.map(report => joints[report.loaded])

  if @hung_from is some(joint) and game.frame.hook_joint() is not none {
    lift = if game.is_lifting { game.strain } else { 0.0 }
    at = resting_place() + (joint - Point { y: rope } - resting_place()) * lift
    <path class="cable" d={picture.path([joint, at])}/>
    <g class="load" transform={moved_to(at)}>
      <g class.swaying={game.is_lifting}><cargo.Drawing cargo={game.job.cargo}/></g>
    </g>
  } else {
    <g class="load" transform={moved_to(resting_place())}>
      <cargo.Drawing cargo={game.job.cargo}/>
    </g>
    if @hung_from is some(joint) { <TrialWeight at={joint}/> }
  }
}

view TrialWeight(at: Point) {
  <g class="trial-weight" transform={moved_to(at)}>
    <path class="cable" d="M0 0V30"/>
    <path d="M-22 30H22L30 60H-30Z"/>
    <text y="51">{words.kilograms(game.job.weight)}</text>
  </g>
}

pub view Tags(report: Report, joints: List<Point>) {
  for i, reading in report.readings key i {
    if i == report.worst_index and reading.is_over() { continue }
    <g
      class="tag {verdict.sense(reading.force)}"
      data-bar={words.member_name(reading.member)}
      transform={tag_place(report, i, joints)}
    >
      <g>
        <rect x="-23" y="-10" width="46" height="20" rx="10"/><text>"{reading.percent()}%"</text>
      </g>
    </g>
  }

  // This is drawn last, so that no other tag covers it.
  if not report.holds() {
    worst = report.worst()
    <g
      class="tag worst {verdict.sense(worst.force)}"
      data-bar={words.member_name(worst.member)}
      transform={tag_place(report, report.worst_index, joints)}
    >
      <g>
        <rect x="-48" y="-14" width="96" height="28" rx="14"/>
        <text>"{words.member_name(worst.member)} {worst.percent()}%"</text>
      </g>
    </g>
  }
}

fn tag_place(report: Report, index: Size, joints: [Point]) -> Text {
  member = report.readings[index].member
  moved_to(midpoint(joints[member.from], joints[member.to]))
}

pub view Legend() {
  <g class="legend" transform="translate(770 -596)">
    <path class="push" d="M0 0h26"/>
    <text x="36">"push"</text>
    <path class="pull" d="M108 0h26"/>
    <text x="144">"pull"</text>
  </g>
}
