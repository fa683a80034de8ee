// Where two bars meet when each swings on its own pin.
import ./geometry { Point, distance, is_nearby, leeway, pythagoras, squared_distance }

part proofs/triangle

// A bar's length is always a whole number of meters.
pub type Length = Int where 1 <= it <= 12

// Which way a new joint lies, as seen from the first pin when facing the second.
pub type Side = left | right

// Why two bars make no triangle. A gap is how far apart their ends are at their closest.
pub type Misfit = too_short(gap: F64) | too_uneven(gap: F64) | flat

// A gap this small is only rounding, and the bars really do touch.
const rounding = 1e-9

// With less than a centimeter to spare, a pair is too nearly straight to be rigid.
const least_slack = 0.01

// Whether a bar of this length fits between two points, to a micrometer.
pub spec fn spans(length: Length, a: Point, b: Point) -> Bool {
  (pythagoras(a, b) - F64(length * length)).abs() <= 1e-6
}

// Whether `tip` is on this side of the line from `a` to `b`, and far enough out to be rigid there.
// `turn` is twice the triangle's area.
pub spec fn stands_out(tip: Point, side: Side, a: Point, b: Point) -> Bool {
  turn = (b.x - a.x) * (tip.y - a.y) - (b.y - a.y) * (tip.x - a.x)
  if side == :left { turn >= 0.05 } else { turn <= -0.05 }
}

pub fn misfit(span: F64, first: Length, second: Length) -> Misfit? {
  require 0.0 <= span <= 1000.0

  // A pair that can't meet is given its gap, and one that clearly can is never refused.
  spec longest = F64(first + second)
  spec shortest = F64(max(first, second) - min(first, second))
  claim if span > longest + 1e-6 {
    result is some(:too_short(gap)) and (longest + gap - span).abs() <= 1e-9
  }

  claim if span < shortest - 1e-6 {
    result is some(:too_uneven(gap)) and (span + gap - shortest).abs() <= 1e-9
  }

  claim if shortest + 0.011 <= span <= longest - 0.011 { result is none }

  // A pair is only said to miss if it does, and in the way that it does.
  claim if result is some(:too_short(gap)) { gap > 0.0 and (longest + gap - span).abs() <= 1e-9 }
  claim if result is some(:too_uneven(gap)) { gap > 0.0 and (span + gap - shortest).abs() <= 1e-9 }

  // No pair is accepted if it would lie flat.
  claim if result is none { shortest + 0.009 <= span <= longest - 0.009 }

  shortfall = span - F64(first + second)
  overshoot = F64((first - second).abs()) - span
  if shortfall > rounding { return Misfit.too_short(shortfall) }
  if overshoot > rounding { return Misfit.too_uneven(overshoot) }
  if max(shortfall, overshoot) > leeway - least_slack { return Misfit.flat }
  none
}

// Where a bar on the pin `a` meets one on the pin `b`.
pub fn apex(a: Point, on_a: Length, b: Point, on_b: Length, side: Side) -> Point {
  // Joints are at least a meter apart, and this leaves room for rounding.
  require is_nearby(a), is_nearby(b), squared_distance(a, b) >= 0.999
  claim if succeeds { spans(on_a, a, result) and spans(on_b, b, result) }
  claim if succeeds { stands_out(result, side, a, b) }
  claim fails == (misfit(distance(a, b), on_a, on_b) is not none)
  claim if fails reason { misfit(distance(a, b), on_a, on_b) == reason }

  if misfit(distance(a, b), on_a, on_b) is some(reason) { fail reason }
  (a_squared, b_squared) = (F64(on_a * on_a), F64(on_b * on_b))
  proof slack_gives_area(squared_distance(a, b), on_a, on_b)
  (along, across) = proportions(squared_distance(a, b), a_squared, b_squared, side)
  place(a, b, along, across, a_squared, b_squared)
}

// How far the apex is along the base and out to its left, each as a multiple of the base.
fn proportions(base_squared: F64, a_squared: F64, b_squared: F64, side: Side) -> (F64, F64) {
  require 0.999 <= base_squared <= 600.0, 1.0 <= a_squared <= 144.0, 1.0 <= b_squared <= 144.0
  proved require heron(base_squared, a_squared, b_squared) >= 0.02
  claim result.0.abs() <= 13.0 and result.1.abs() <= 13.0
  claim is_hypotenuse(a_squared, result.0, result.1, base_squared)
  claim is_hypotenuse(b_squared, result.0 - 1.0, result.1, base_squared)
  claim if side == :left {
    result.1 * base_squared >= 0.06
  } else {
    result.1 * base_squared <= -0.06
  }

  along = (a_squared - b_squared + base_squared) / (2.0 * base_squared)
  across_squared = a_squared / base_squared - along * along

  // A triangle that has an area has a height, so the square root below is safe.
  prove (
    4.0 * across_squared * base_squared * base_squared - heron(base_squared, a_squared, b_squared)
  ).abs() <= 1e-4
  prove across_squared > 0.0
  prove along.abs() <= 13.0
  spec height = across_squared.sqrt() * base_squared
  prove height * height >= 0.0049
  prove height >= 0.06
  (along, if side == :left { across_squared.sqrt() } else { -across_squared.sqrt() })
}

// The last two parameters only serve the proof, which follows the rounding one stage at a time.
fn place(a: Point, b: Point, along: F64, across: F64, a_squared: F64, b_squared: F64) -> Point {
  proved require is_nearby(a), is_nearby(b), along.abs() <= 13.0, across.abs() <= 13.0
  proved require 1.0 <= a_squared <= 144.0, 1.0 <= b_squared <= 144.0
  proved require is_hypotenuse(a_squared, along, across, squared_distance(a, b))
  proved require is_hypotenuse(b_squared, along - 1.0, across, squared_distance(a, b))
  claim (squared_distance(a, result) - a_squared).abs() <= 1e-6
  claim (squared_distance(b, result) - b_squared).abs() <= 1e-6
  claim if across * squared_distance(a, b) >= 0.06 { stands_out(result, :left, a, b) }
  claim if across * squared_distance(a, b) <= -0.06 { stands_out(result, :right, a, b) }

  (dx, dy) = (b.x - a.x, b.y - a.y)
  Point { x: a.x + along * dx - across * dy, y: a.y + along * dy + across * dx }
}

spec fn is_hypotenuse(squared: F64, along: F64, across: F64, base_squared: F64) -> Bool {
  ((along * along + across * across) * base_squared - squared).abs() <= 1e-7
}
