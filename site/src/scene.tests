// These open the page on generated cranes, and compare what it shows with what the rules say.
import test_tabs { css }
import ./bars { medium, slender, stout }
import ./catalog { jobs }
import ./frame { Frame, Member, pair }
import ./helpers { JobIndex, PairCount, random_crane }
import ./load_test { Reading }
import ./odd_jobs
import ./playing { hold, job_title, open_on, open_with, prompt, table_rows, used_bars }
import ./progress { Progress }
import ./tags

with test_tabs

fn letter(joint: Size) -> Text { "ABCDEFGHIJ"[joint..joint + 1] }

fn name_of(member: Member) -> Text { letter(member.from) + letter(member.to) }

fn sense_of(reading: Reading) -> Str {
  if reading.force == 0 { "idle" } else if reading.force > 0 { "pull" } else { "push" }
}

fn transform_for(point: Point) -> Text {
  "translate({(40.0 * point.x).round_to(2)} {(-40.0 * point.y).round_to(2)})"
}

test "any crane is drawn as it stands, and the heap names just its bars" (
  index: JobIndex,
  seed: u16,
  pairs: PairCount,
) {
  set_time_limit(5m)
  job = jobs[index]
  crane = random_crane(job.lot, seed, pairs)
  (frame, tab) = (Frame.built(job.lot, crane), open_on(job, crane))
  for joint, at in frame.joints {
    expect tab.attribute("Joint {letter(joint)}", "transform") == transform_for(at)
  }

  expect tab.count(css(".member")) == frame.members.size
  for member in frame.members {
    drawn = "[data-name={name_of(member)}]"
    expect tab.attribute(css("{drawn} > g"), "transform")
      == transform_for(frame.joints[member.from])
    expect tab.attribute(css("{drawn} .paint"), "d") == "M0 0H{40 * member.bar.length}"
  }

  expect tab.count(css(".bars button")) == job.lot.heap.size
  expect used_bars(tab) == job.lot.heap.filter_map(bar => {
    member = try frame.members.first_where(it => it.bar == bar)
    "{bar.length} m {bar.gauge.name} {name_of(member)}"
  })
}

test "any crane's load test shows its own forces, and names its worst bar" (
  index: JobIndex,
  seed: u16,
  pairs: PairCount,
) {
  set_time_limit(5m)
  job = jobs[index]
  crane = random_crane(job.lot, seed, pairs)
  frame = Frame.built(job.lot, crane)
  report = load_test.run(frame, job.weight) else panic("it has no bars")
  tab = open_on(job, crane)
  tab.click("Load test")

  rows = table_rows(tab)
  expect rows == hardest_first(report.readings).map(row_for)
  expect rows[0] == row_for(report.worst())
  for reading in report.readings {
    expect tab.count(css(".member.{sense_of(reading)}[data-name={name_of(reading.member)}]")) == 1
  }

  // Each bar that has room has a tag, and a named bar that fails has its name on it.
  laid_out = tags.lay_out(report, sag.under_load(frame, report, job.weight, 1.0), job.lot.hook, 1.0)
  tagged = laid_out.filter_map(tag => tag?.bar).sorted().map(bar => report.readings[bar])
  others = tagged.filter(reading => report.holds() or reading != report.worst())
  expect tab.texts(css(".tag:not(.worst)")) == others.map(reading => "{reading.percent()}%")
  is_trial = frame.hook_joint() is none
  expect tab.texts(css(".trial-weight")) == if is_trial { ["{job.weight} kg"] } else { [] }

  (worst, verdict) = (report.worst(), tab.texts(css(".verdict > *")))
  name = name_of(worst.member)
  if report.holds() {
    expect verdict[0].starts_with("It holds") and tab.count(css(".worst, .over")) == 0
    expect verdict[1].starts_with("The bar nearest to its limit is {name},")
  } else {
    expect verdict[0] == "Bar {name} {if worst.force < 0 { "buckles" } else { "snaps" }}"
    expect verdict[1].starts_with("The bar furthest over its limit is {name},")
    expect tab.texts(css(".tag.worst")) == ["{name} {worst.percent()}%"]
    expect tab.count(css(".over")) == report.readings.count(reading => reading.is_over())
  }
}

// It compares the shares exactly, and bars that tie stay in order of age.
fn hardest_first(take readings: List<Reading>) -> List<Reading> {
  readings.sort_with((a, b) => a.force.abs() * b.limit() > b.force.abs() * a.limit())
  readings
}

fn row_for(reading: Reading) -> Text {
  bar = reading.member.bar
  force = if reading.force == 0 {
    "0"
  } else {
    "{reading.force.abs().with_commas()} {sense_of(reading)}"
  }

  "{name_of(reading.member)} {bar.length} m {bar.gauge.name} | {force}"
    + " | {reading.limit().with_commas()} | {reading.percent().with_commas()}%"
}

// BC takes 1,398 kg of 1,224, which is 114.2%, and DE takes 827 of 720, which is 114.9%.
test "the named bar heads the table, though an older one shows the same percentage" {
  crane = [
    pair(medium(7), 1, slender(4), 0, :right),
    pair(stout(6), 2, medium(4), 0, :left),
    pair(slender(5), 3, stout(8), 0, :right),
  ]

  tab = open_on(jobs[2], crane)
  tab.click("Load test")
  expect tab.is_visible("Bar DE buckles") and tab.texts(css(".over")) == ["115%", "115%"]
  expect tab.texts(css(".readings td:first-child b"))[..2] == ["DE", "BC"]
}

test "any open job shows a star for a best within par, and a tick for one that's over" {
  set_time_limit(120s)
  job = each(jobs + [1, 2, 30].map(number => odd_jobs.numbered(number)))
  over_par = each(-2, 0, 2)
  var saved = Progress { last_job: job.id }
  saved.bests[job.id] = job.par() + over_par
  tab = open_with(saved)
  expect job_title(tab) == job.title
  expect tab.has_text(css("body"), "★") == (over_par <= 0)
  expect tab.has_text(css("body"), "✓") == (over_par > 0)
}

// Joint A is 12.777 m from E, and 4.5 m from B.
test "a gap is shown to the centimeter, whichever way the bars miss" {
  (first, on_first, second, on_second, reason, gap) = each(
    ("3 m medium", "A", "4 m slender", "E", "Even end to end, they leave", "5.78"),
    ("3 m medium", "A", "8 m slender", "B", "The long one overshoots, leaving", "0.50"),
  )

  tab = open_on(jobs[6], jobs[6].plan[..3])
  hold(tab, first, on_first)
  hold(tab, second, on_second)
  expect prompt(tab) == "These bars can't meet. {reason} a gap of {gap} m."
  expect tab.texts(css(".gap text")) == ["Gap: {gap} m"]
}

test "the hook point's ring has a radius of half a meter" {
  expect open_on(jobs[0], []).attribute(css(".hook-point .ring"), "r") == "20"
}

test "towers and the wires are drawn exactly where they're in the way" {
  tab = open_on(jobs[6], [])
  expect tab.attribute(css(".tower .obstacle"), "transform") == "translate(480 -320)"
  expect tab.attribute(css(".tower .wall"), "width") == "200"
  expect tab.attribute(css(".tower .wall"), "height") == "320"

  // The wires' zone starts above the lot, and comes down 3.5 m into it.
  expect tab.attribute(css(".obstacle:has(.keep-out)"), "transform") == "translate(120 -600)"
  expect ["y", "width", "height"].map(name => tab.attribute(css(".keep-out"), name) else "")
    == ["-22", "200", "162"]
}
