// The load test's table, tags and named bar on any crane, compared with what the rules say.
import test_tabs { css }
import ./bars { medium, slender, stout }
import ./catalog { jobs }
import ./frame { Frame, pair }
import ./helpers { JobIndex, PairCount, name_of, random_crane }
import ./load_test { Reading }
import ./playing { open_on, table_rows }
import ./sag
import ./tags

with test_tabs

fn sense_of(reading: Reading) -> Str {
  if reading.force == 0 { "idle" } else if reading.force > 0 { "pull" } else { "push" }
}

// It compares the shares exactly, and bars that tie stay in order of age.
fn hardest_first(take readings: List<Reading>) -> List<Reading> {
  readings.sort_with((a, b) => a.force.abs() * b.limit() > b.force.abs() * a.limit())
  readings
}

// This repeats the page's own wording, so that a slip there can't move the test too.
fn row_for(reading: Reading) -> Text {
  bar = reading.member.bar
  force = if reading.force == 0 {
    "0"
  } else {
    "{reading.force.abs().with_commas()} {sense_of(reading)}"
  }

  "{name_of(reading.member)} {bar.length} m {bar.gauge.name} | {force}"
    + " | {reading.limit().with_commas()} | {reading.percent().with_commas()}%"
}

test "any crane's load test shows its own forces, and names its worst bar" (
  index: JobIndex,
  seed: u16,
  pairs: PairCount,
) {
  set_time_limit(5m)
  job = jobs[index]
  crane = random_crane(job.lot, seed, pairs)
  frame = Frame.built(job.lot, crane)
  report = load_test.run(frame, job.weight) else panic("it has no bars")
  tab = open_on(job, crane)
  tab.click("Load test")

  rows = table_rows(tab)
  expect rows == hardest_first(report.readings).map(row_for)
  expect rows[0] == row_for(report.worst())
  for reading in report.readings {
    expect tab.count(css(".member.{sense_of(reading)}[data-name={name_of(reading.member)}]")) == 1
  }

  // Each bar that has room has a tag, and a named bar that fails has its name on it.
  laid_out = tags.lay_out(report, sag.under_load(frame, report, 1.0), job.lot.hook, 1.0)
  tagged = laid_out.filter_map(tag => tag?.bar).sorted().map(bar => report.readings[bar])
  others = tagged.filter(reading => report.holds() or reading != report.worst())
  expect tab.texts(css(".tag:not(.worst)")) == others.map(reading => "{reading.percent()}%")
  is_trial = frame.hook_joint() is none
  expect tab.texts(css(".trial-weight")) == if is_trial { ["{job.weight} kg"] } else { [] }

  (worst, verdict) = (report.worst(), tab.texts(css(".verdict > *")))
  name = name_of(worst.member)
  if report.holds() {
    expect verdict[0].starts_with("It holds") and tab.count(css(".worst, .over")) == 0
    expect verdict[1].starts_with("The bar nearest to its limit is {name},")
  } else {
    expect verdict[0] == "Bar {name} {if worst.force < 0 { "buckles" } else { "snaps" }}"
    expect verdict[1].starts_with("The bar furthest over its limit is {name},")
    expect tab.texts(css(".tag.worst")) == ["{name} {worst.percent()}%"]
    expect tab.count(css(".over")) == report.readings.count(reading => reading.is_over())
  }
}

// BC takes 1,398 kg of 1,224, which is 114.2%, and DE takes 827 of 720, which is 114.9%.
test "the named bar heads the table, though an older one shows the same percentage" {
  crane = [
    pair(medium(7), 1, slender(4), 0, :right),
    pair(stout(6), 2, medium(4), 0, :left),
    pair(slender(5), 3, stout(8), 0, :right),
  ]

  tab = open_on(jobs[2], crane)
  tab.click("Load test")
  expect tab.is_visible("Bar DE buckles") and tab.texts(css(".over")) == ["115%", "115%"]
  expect tab.texts(css(".readings td:first-child b"))[..2] == ["DE", "BC"]
}
