import random
import ./catalog { jobs }
import ./frame { Frame }
import ./geometry { distance }
import ./helpers { JobIndex, PairCount, random_crane }

test "a bar only goes without a tag if the edge, writing and more loaded bars' tags leave no room" (
  index: JobIndex,
  seed: u16,
  pairs: PairCount,
) {
  (job, scale) = (jobs[index], each(1.0, 1.3, 1.8))
  frame = Frame.built(job.lot, random_crane(job.lot, seed, pairs))
  report = job.load(frame) else panic("it has no bars")
  shape = sag.under_load(frame, report, 1.0)
  tags = lay_out(report, shape, job.lot.hook, scale).filter_map(tag => tag)
  expect Set.of(tags.map(tag => tag.bar)).size == tags.size
  for bar, reading in report.readings {
    if tags.any(tag => tag.bar == bar) { continue }
    harder = tags.filter(tag => {
      other = report.readings[tag.bar]
      other.force.abs() * reading.limit() >= reading.force.abs() * other.limit()
    })

    taken = writing_on(shape, job.lot.hook, scale) + harder.map(tag => tag.box)
    inside = places(report, shape, bar, scale).filter(tag => picture.usual.contains(tag.box))
    expect not inside.any(tag => tag.is_clear_of(taken))
  }
}

// How far a box of this one's size would have to move to be in the picture, from `middle`.
fn way_in(box: Area, middle: Point) -> F64 {
  across = max(0.0, (middle.x - 12.0).abs() + box.width() / 2.0 - 12.5)
  up = max(0.0, (middle.y - 7.25).abs() + box.height() / 2.0 - 8.25)
  (across * across + up * up).sqrt()
}

// Few cranes droop out of the picture by themselves, so this one is moved to anywhere around it.
test "wherever the named bar is, its tag is in the picture, and as near to it as can be" (
  index: JobIndex,
  seed: u16,
  pairs: PairCount,
) {
  (job, scale) = (jobs[index], each(1.0, 1.3, 1.8))
  frame = Frame.built(job.lot, random_crane(job.lot, seed, pairs))
  report = job.load(frame) else panic("it has no bars")
  var rng = random.new(Int(seed)), shape = sag.under_load(frame, report, 1.0)
  shift = Point { x: 30.0 * rng.float() - 3.0, y: 22.0 * rng.float() - 4.0 }
    - shape.span(report.worst_index).point_at(0.5)
  for edit joint in shape.joints { joint += shift }

  box = (lay_out(report, shape, job.lot.hook, scale)[0] else panic("it has no tag")).box
  size = pill(report, report.worst_index)
  expect (40.0 * box.width()).is_near((size.width + 2.5) * scale, 1e-6)
  expect (40.0 * box.height()).is_near((size.height + 2.5) * scale, 1e-6)
  middle = Point { x: (box.left + box.right) / 2.0, y: (box.bottom + box.top) / 2.0 }
  expect way_in(box, middle) <= 1e-9

  along = List.filled_by(101, step => shape.span(report.worst_index).point_at(F64(step) / 100.0))
  nearest = along.map(point => distance(point, middle)).min() else panic("there are 101")
  expect along.all(point => nearest <= way_in(box, point) + 1e-9)
}

// On a phone, The Elephant's GH is all under its own joints' letters or the hook point's words.
test "the foreman's cranes have a tag on every bar that has room for one" {
  (job, scale) = (each(jobs), each(1.0, 1.3, 1.8))
  frame = Frame.built(job.lot, job.plan)
  report = job.load(frame) else panic("it has no bars")
  tagged = lay_out(report, sag.at_rest(frame), job.lot.hook, scale).filter_map(tag => tag?.bar)
  expect tagged.size == if job.id == "elephant" and scale == 1.8 { 11 } else { job.par() }
}
