// Where a gap's label goes, so that it's in view and hides neither end.
import ./geometry { Area, Point, midpoint }
import ./picture

// `at` is on the text's baseline, and `anchor` says which part of the text is there.
pub data Caption { at: Point, anchor: Literal }

// The label's font size in rigging.css, in meters.
const font_size = 19.0 / picture.units_per_meter

// It goes above the gap's middle, or else above both ends, or else below both. Its size is allowed
// for generously, since fonts differ.
pub fn beside(ends: [Point], text: Str, shown: Area, label_scale: F64) -> Caption {
  zoom = picture.zoom(shown)
  em = font_size * label_scale * zoom
  (half_width, ascent, descent) = (0.33 * em * F64(text.size), 1.1 * em, 0.35 * em)
  (rise, margin) = (0.55 * zoom, 0.2 * zoom)
  (low, high) = (min(ends[0].y, ends[1].y), max(ends[0].y, ends[1].y))
  middle = midpoint(ends[0], ends[1])

  above = [middle.y + rise, high + rise].first_where(y => {
    y + ascent <= shown.top
      and ends.all(end => end.y + margin < y - descent or end.y - margin > y + ascent)
  })

  y = above else (low - margin - ascent)
  (left, right) = (shown.left + margin, shown.right - margin)
  if middle.x - half_width < left { return Caption { at: Point { x: left, y }, anchor: "start" } }
  if middle.x + half_width > right { return Caption { at: Point { x: right, y }, anchor: "end" } }
  Caption { at: Point { x: middle.x, y }, anchor: "middle" }
}
