import random

const shed = Area { left: 2.0, right: 5.0, bottom: 0.0, top: 3.0 }

fn at(x: Int, y: Int) -> Point { Point { x: F64(x), y: F64(y) } }

expect distance(at(1, 1), at(4, 5)) == 5.0
expect direction(at(1, 1), at(1, -4)) == at(0, -1)

test "a line that clips a corner crosses, and one that grazes it or a roof doesn't" {
  expect shed.is_crossed(at(0, 0), at(4, 5))
  expect not shed.is_crossed(at(0, 0), at(4, 6))
  expect not shed.is_crossed(at(0, 3), at(7, 3))
}

type Step = Int where -1 <= it <= 8

test "a line crosses just when a walk along it steps inside" (
  ax: Step,
  ay: Step,
  bx: Step,
  by: Step,
) {
  // The walk is in thousandths of a meter, so that it's exact.
  is_ever_inside = List.filled_by(1001, i => i).any(i => {
    (x, y) = (1000 * ax + (bx - ax) * i, 1000 * ay + (by - ay) * i)
    2000 < x < 5000 and 0 < y < 3000
  })

  expect shed.is_crossed(at(ax, ay), at(bx, by)) == is_ever_inside
}

// The proof only says that no crossing is missed. This also finds a clear line that's refused.
test "anywhere on the lot, a line crosses an area just when a walk along it steps inside" (
  seed: u16,
) {
  var rng = random.new(Int(seed))
  for _ in 0..20 {
    (left, bottom) = (rng.below(20), rng.below(12))
    (right, top) = (left + 1 + rng.below(5), bottom + 1 + rng.below(15 - bottom))
    (ax, ay, bx, by) = (rng.below(25), rng.below(16), rng.below(25), rng.below(16))

    // Between whole meters, a line that's inside at all is inside for 1/360 of its length or more.
    is_ever_inside = List.filled_by(401, i => i).any(i => {
      (x, y) = (400 * ax + (bx - ax) * i, 400 * ay + (by - ay) * i)
      400 * left < x < 400 * right and 400 * bottom < y < 400 * top
    })

    area = Area { left: F64(left), right: F64(right), bottom: F64(bottom), top: F64(top) }
    expect area.is_crossed(at(ax, ay), at(bx, by)) == is_ever_inside
  }
}

test "the distance to a line is to its nearest point, which may be an end" {
  (a, b) = (Point { x: 1.0, y: 1.0 }, Point { x: 5.0, y: 1.0 })
  expect distance_to_line(Point { x: 2.0, y: 3.0 }, a, b) == 2.0
  expect distance_to_line(Point { x: 8.0, y: 5.0 }, a, b) == 5.0
  expect distance_to_line(Point { x: 0.0, y: 1.0 }, a, b) == 1.0
}
