import ./catalog { jobs }
import ./frame { Frame }
import ./helpers { PairCount, random_crane }

type JobIndex = Int where 0 <= it < 7

test "a bar only goes without a tag if writing and more loaded bars' tags leave no room on it" (
  index: JobIndex,
  seed: u16,
  pairs: PairCount,
) {
  (job, scale) = (jobs[index], each(1.0, 1.3, 1.8))
  frame = Frame.built(job.lot, random_crane(job.lot, seed, pairs))
  report = job.load(frame) else panic("it has no bars")
  shape = sag.under_load(frame, report, job.weight, 1.0)
  tags = lay_out(report, shape, job.lot.hook, scale).filter_map(tag => tag)
  expect Set.of(tags.map(tag => tag.bar)).size == tags.size
  for bar, reading in report.readings {
    if tags.any(tag => tag.bar == bar) { continue }
    harder = tags.filter(tag => {
      other = report.readings[tag.bar]
      other.force.abs() * reading.limit() >= reading.force.abs() * other.limit()
    })

    taken = writing_on(shape, job.lot.hook, scale) + harder.map(tag => tag.box)
    expect not places(report, shape, bar, scale).any(tag => is_clear(tag, taken))
  }
}

// On a phone, The Elephant's GH is all under its own joints' letters or the hook point's words.
test "the foreman's cranes have a tag on every bar that has room for one" {
  (job, scale) = (each(jobs), each(1.0, 1.3, 1.8))
  frame = Frame.built(job.lot, job.plan)
  report = job.load(frame) else panic("it has no bars")
  tagged = lay_out(report, sag.at_rest(frame), job.lot.hook, scale).filter_map(tag => tag?.bar)
  expect tagged.size == if job.id == "elephant" and scale == 1.8 { 11 } else { job.par() }
}
