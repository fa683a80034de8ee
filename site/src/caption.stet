// Where the label of a refused pair goes, so that it's in view and doesn't hide what it's about.
import ./geometry { Area, Point, midpoint }
import ./picture { usual }

// `at` is on the text's baseline, and `anchor` says which part of the text is there.
pub data Caption { at: Point, anchor: Literal }

// The font size of a gap's label in refusals.css, in meters.
const font_size = 19.0 / picture.units_per_meter

// How far a label's baseline is above the point that it's about, in meters.
const rise = 0.55

// The room that a cross's label is given around the middle of its baseline, in meters: half its
// width to each side, its letters' height above, and their tails below.
const side_room = 3.0
const head_room = 0.9
const foot_room = 0.3

// The label of a cross goes above it, but stays in the usual picture even if the cross is outside.
pub fn above(cross: Point) -> Point {
  Point {
    x: cross.x.clamp(usual.left + side_room, usual.right - side_room),
    y: (cross.y + rise).clamp(usual.bottom + foot_room, usual.top - head_room),
  }
}

// A gap's label goes above its middle, or else above both ends, or else below both. Its size is
// allowed for generously, since fonts differ.
pub fn beside(ends: [Point], text: Str, shown: Area, label_scale: F64) -> Caption {
  zoom = picture.zoom(shown)
  em = font_size * label_scale * zoom
  (half_width, ascent, descent) = (0.33 * em * F64(text.size), 1.1 * em, 0.35 * em)
  (lift, margin) = (rise * zoom, 0.2 * zoom)
  (low, high) = (min(ends[0].y, ends[1].y), max(ends[0].y, ends[1].y))
  middle = midpoint(ends[0], ends[1])

  higher = [middle.y + lift, high + lift].first_where(y => {
    y + ascent <= shown.top
      and ends.all(end => end.y + margin < y - descent or end.y - margin > y + ascent)
  })

  y = higher else (low - margin - ascent)
  (left, right) = (shown.left + margin, shown.right - margin)
  if middle.x - half_width < left { return Caption { at: Point { x: left, y }, anchor: "start" } }
  if middle.x + half_width > right { return Caption { at: Point { x: right, y }, anchor: "end" } }
  Caption { at: Point { x: middle.x, y }, anchor: "middle" }
}
