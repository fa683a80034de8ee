// Which bars get a tag in the load test, and where. The sizes here are those that the views and
// their style sheets draw, in the picture's units, with room for a wide font.
import ./geometry { Area, Point, distance }
import ./load_test { Report }
import ./packing { Tag }
import ./picture { units_per_meter }
import ./sag { Shape }
import ./scenery

const outline = 2.5

pub data Pill { width: F64, height: F64 }

// The tag of a named bar that has failed is larger, and has the bar's name in it.
pub fn shows_name(report: Report, bar: Size) -> Bool {
  bar == report.worst_index and not report.holds()
}

pub fn pill(report: Report, bar: Size) -> Pill {
  extra_digits = F64(max(0, "{report.readings[bar].percent()}".size - 3))
  if shows_name(report, bar) {
    return Pill { width: 96.0 + 12.0 * extra_digits, height: 28.0 }
  }

  Pill { width: 46.0 + 10.0 * extra_digits, height: 20.0 }
}

// A tag rides on its bar, and as `strain` runs from 0 to 1, it arrives where it was laid out.
pub fn middle_of(tag: Tag, shape: Shape, settled: Shape, strain: F64) -> Point {
  off_its_bar = tag.box.middle() - settled.span(tag.bar).point_at(tag.share)
  shape.span(tag.bar).point_at(tag.share) + off_its_bar * strain
}

// Each bar's tag, if it has one, from the most loaded to the least. `shape` is the frame once the
// test has settled.
pub fn lay_out(report: Report, shape: Shape, hook: Point, label_scale: F64) -> List<Tag?> {
  // Every tag is wholly inside the picture.
  claim every found in result {
    if found is some(tag) { picture.usual.contains(tag.box) }
  }

  // No tag covers another. The named bar has one, and no other covers any writing.
  claim packing.are_apart(result)
  claim result.size > 0 and result[0] is some(named) and named.bar == report.worst_index
  claim every found in result {
    if found is some(tag) and tag.bar != report.worst_index {
      every box in writing_on(shape, hook, label_scale) { not box.overlaps(tag.box) }
    }
  }

  writing = writing_on(shape, hook, label_scale)
  named = open_or_nearest(places(report, shape, report.worst_index, label_scale), writing)
  others = others_hardest_first(report).map(bar => {
    open_places(places(report, shape, bar, label_scale), writing)
  })

  packing.pack([named] + others)
}

// Any bar's tag may go where it's inside the picture, and covers no writing.
fn open_places(all: [Tag], writing: [Area]) -> List<Tag> {
  claim every tag in result {
    picture.usual.contains(tag.box)
      and tag.is_clear_of(writing)
      and any place in all { place.bar == tag.bar }
  }

  all.filter(tag => picture.usual.contains(tag.box) and tag.is_clear_of(writing))
}

// The named bar has to have its tag. So that may cover some writing, and as a last resort it leaves
// its bar.
fn open_or_nearest(all: [Tag], writing: [Area]) -> List<Tag> {
  require not all.is_empty()
  claim result.size > 0
  claim every tag in result {
    picture.usual.contains(tag.box) and any place in all { place.bar == tag.bar }
  }

  open = open_places(all, writing)
  if not open.is_empty() { return open }
  inside = all.filter(tag => picture.usual.contains(tag.box))
  if not inside.is_empty() { return inside }

  nearest = all.min_by(tag => distance(tag.box.middle(), picture.slid_inside(tag.box).middle()))
    else panic("every bar has places")
  [Tag { ..nearest, box: picture.slid_inside(nearest.box) }]
}

// Every bar but the named one. Bars that tie go by age.
fn others_hardest_first(report: Report) -> List<Size> {
  bars: List<Size> = List.filled_by(report.readings.size, bar => bar)
  bars.filter(bar => bar != report.worst_index).sorted_by(bar => -report.readings[bar].share())
}

// A hundredth of the bar apart, from its middle outward. Those that are over a joint's rim come
// last.
fn places(report: Report, shape: Shape, bar: Size, label_scale: F64) -> List<Tag> {
  claim result.size > 0 and every tag in result { tag.bar == bar }

  (size, span) = (pill(report, bar), shape.span(bar))
  head_width = 2.0 * picture.head_radius
  rims = shape.joints.map(joint => box_around(joint, head_width, head_width, label_scale))
  all = List.filled_by(101, step => {
    share = 0.5 + F64(if step % 2 == 0 { -step / 2 } else { (step + 1) / 2 }) / 100.0
    middle = span.point_at(share)
    Tag {
      bar,
      share,
      box: box_around(middle, size.width + outline, size.height + outline, label_scale),
    }
  })

  all.sorted_by(tag => not tag.is_clear_of(rims))
}

// The joints' letters, with room to grow when they're pointed at, and the hook point's words.
fn writing_on(shape: Shape, hook: Point, label_scale: F64) -> List<Area> {
  // The words grow upward from their baseline, so only their middle moves with their size.
  words = hook + Point { y: (scenery.hook_words_rise + 4.5 * label_scale) / units_per_meter }
  letters = shape.joints.map(joint => box_around(joint, 16.0, 23.0, label_scale))
  letters + [box_around(words, 96.0, 17.0, label_scale)]
}

fn box_around(middle: Point, width: F64, height: F64, label_scale: F64) -> Area {
  half = Point { x: width, y: height } * (label_scale / units_per_meter / 2.0)
  Area {
    left: middle.x - half.x,
    right: middle.x + half.x,
    bottom: middle.y - half.y,
    top: middle.y + half.y,
  }
}
