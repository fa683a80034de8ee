// That the crane and the lot are drawn where the rules have them.
import test_tabs { css }
import ./catalog { jobs }
import ./frame { Frame }
import ./helpers { JobIndex, PairCount, letter_of, name_of, random_crane }
import ./playing { open_on, used_bars }

with test_tabs

fn transform_for(point: Point) -> Text {
  "translate({(40.0 * point.x).round_to(2)} {(-40.0 * point.y).round_to(2)})"
}

test "any crane is drawn as it stands, and the heap names just its bars" (
  index: JobIndex,
  seed: u16,
  pairs: PairCount,
) {
  set_time_limit(5m)
  job = jobs[index]
  crane = random_crane(job.lot, seed, pairs)
  (frame, tab) = (Frame.built(job.lot, crane), open_on(job, crane))
  for joint, at in frame.joints {
    expect tab.attribute("Joint {letter_of(joint)}", "transform") == transform_for(at)
  }

  expect tab.count(css(".member")) == frame.members.size
  for member in frame.members {
    drawn = "[data-name={name_of(member)}]"
    expect tab.attribute(css("{drawn} > g"), "transform")
      == transform_for(frame.joints[member.from])
    expect tab.attribute(css("{drawn} .paint"), "d") == "M0 0H{40 * member.bar.length}"
  }

  expect tab.count(css(".bars button")) == job.lot.heap.size
  expect used_bars(tab) == job.lot.heap.filter_map(bar => {
    member = try frame.members.first_where(it => it.bar == bar)
    "{bar.length} m {bar.gauge.name} {name_of(member)}"
  })
}

test "the hook point's ring has a radius of half a meter" {
  expect open_on(jobs[0], []).attribute(css(".hook-point .ring"), "r") == "20"
}

test "towers and the wires are drawn exactly where they're in the way" {
  tab = open_on(jobs[6], [])
  expect tab.attribute(css(".tower .obstacle"), "transform") == "translate(480 -320)"
  expect tab.attribute(css(".tower .wall"), "width") == "200"
  expect tab.attribute(css(".tower .wall"), "height") == "320"

  // The wires' zone starts above the lot, and comes down 3.5 m into it.
  expect tab.attribute(css(".obstacle:has(.keep-out)"), "transform") == "translate(120 -600)"
  expect ["y", "width", "height"].map(name => tab.attribute(css(".keep-out"), name) else "")
    == ["-22", "200", "162"]
}
