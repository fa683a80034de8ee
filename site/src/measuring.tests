// Measurements that the page tests share. They need a layout, so their tests run in Chromium.
import test_tabs { BoundingBox, BrowserTab, css }

pub type Width = Int where 320 <= it <= 1920

pub fn encloses(outer: BoundingBox, inner: BoundingBox) -> Bool {
  outer.x <= inner.x
    and outer.y <= inner.y
    and inner.x + inner.width <= outer.x + outer.width
    and inner.y + inner.height <= outer.y + outer.height
}

// How far apart two boxes are at their closest.
fn space_between(a: BoundingBox, b: BoundingBox) -> F64 {
  across = max(a.x - b.x - b.width, b.x - a.x - a.width)
  down = max(a.y - b.y - b.height, b.y - a.y - a.height)
  max(across, down)
}

pub fn expect_gap_in_view(tab: BrowserTab) {
  (scene, label) = (tab.bounding_box(css("#scene")), tab.bounding_box(css(".gap text")))
  ends = tab.bounding_boxes(css(".gap circle"))
  expect ends.size == 2 and encloses(scene, label)
  for end in ends { expect encloses(scene, end) and not label.overlaps(end) }
  expect space_between(label, tab.bounding_box(css(".gap path"))) < label.height
}
