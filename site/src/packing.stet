// Fits the load test's tags in among each other.
import ./geometry { Area }

// The tag of the bar with this index, which goes with the point this share of the way along it, and
// covers `box`.
pub data Tag { key bar: Size, share: F64, box: Area }

pub fn Tag.is_clear_of(self, boxes: [Area]) -> Bool { boxes.all(box => not box.overlaps(@box)) }

fn boxes_of(tags: [Tag]) -> List<Area> { tags.map(tag => tag.box) }

pub spec fn are_apart(tags: [Tag?]) -> Bool {
  every later in 0..tags.size {
    every earlier in 0..later {
      if tags[earlier] is some(a) and tags[later] is some(b) { not a.box.overlaps(b.box) }
    }
  }
}

// The bar's tag is in one of its places. It only goes without if earlier tags are over them all.
spec fn is_served(tags: [Tag?], wanted: [List<Tag>], i: Size) -> Bool {
  if tags[i] is some(tag) {
    return any place in wanted[i] { identical(place, tag) }
  }

  every place in wanted[i] {
    any earlier in 0..i {
      tags[earlier] is some(other) and other.box.overlaps(place.box)
    }
  }
}

// For each bar in order of its right to a tag, `wanted` has the places that it could take, best
// first.
pub fn pack(wanted: [List<Tag>]) -> List<Tag?> {
  claim result.size == wanted.size and are_apart(result)
  claim every i in 0..wanted.size { is_served(result, wanted, i) }

  plan = planned(wanted)
  var tags = List<Tag?>()
  for places in wanted {
    free = places.filter(
      place => not tags.any(tag => tag is some(other) and other.box.overlaps(place.box))
    )
    tags.push(free.min_by(place => not plan.has(place)))
  }

  tags
}

// Places for as many as it can find room for. A bar may make an earlier one move, but never go.
fn planned(wanted: [List<Tag>]) -> List<Tag> {
  var kept = List<List<Tag>>(), tags = List<Tag>()
  for places in wanted {
    taken = boxes_of(tags)
    if places.first_where(tag => tag.is_clear_of(taken)) is some(tag) {
      tags.push(tag)
    } else {
      tags = fit_all((copy kept) + [copy places]) else continue
    }

    kept.push(places)
  }

  tags
}

// Each in turn takes its best place that seems to leave room for the rest. It never goes back on a
// choice, since that can take minutes on a crowded crane.
fn fit_all(wanted: [List<Tag>]) -> List<Tag>? {
  if not may_fit(wanted, []) { return none }
  var tags = List<Tag>()
  for i, places in wanted {
    taken = boxes_of(tags)
    tags.push(
      try places.first_where(
        tag => tag.is_clear_of(taken) and may_fit(wanted[i + 1..], (copy taken) + [tag.box])
      )
    )
  }

  tags
}

// It keeps ruling out any place that would leave another bar with none.
fn may_fit(wanted: [List<Tag>], taken: [Area]) -> Bool {
  var open = wanted.map(places => places.filter(tag => tag.is_clear_of(taken)))
  loop {
    before = open.sum(places => places.size)
    for i in 0..open.size {
      core = core_of(open[i]) else return false
      for other in 0..open.size {
        if other != i { open[other].retain(tag => not tag.box.overlaps(core)) }
      }
    }

    if open.sum(places => places.size) == before { return true }
  }
}

// A box overlaps every one of the places just when it overlaps this, which may be inside out.
fn core_of(places: [Tag]) -> Area? {
  Area {
    left: try places.map(tag => tag.box.left).max(),
    right: try places.map(tag => tag.box.right).min(),
    bottom: try places.map(tag => tag.box.bottom).max(),
    top: try places.map(tag => tag.box.top).min(),
  }
}
