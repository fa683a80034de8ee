const shed = Area { left: 2.0, right: 5.0, bottom: 0.0, top: 3.0 }

fn at(x: Int, y: Int) -> Point { Point { x: F64(x), y: F64(y) } }

expect distance(at(1, 1), at(4, 5)) == 5.0
expect direction(at(1, 1), at(1, -4)) == at(0, -1)

test "a line that clips a corner crosses, and one that grazes it or a roof doesn't" {
  expect shed.is_crossed(at(0, 0), at(4, 5))
  expect not shed.is_crossed(at(0, 0), at(4, 6))
  expect not shed.is_crossed(at(0, 3), at(7, 3))
}

type Step = Int where -1 <= it <= 8

test "a line crosses just when a walk along it steps inside" (
  ax: Step,
  ay: Step,
  bx: Step,
  by: Step,
) {
  // The walk is in thousandths of a meter, so that it's exact.
  is_ever_inside = List.filled_by(1001, i => i).any(i => {
    (x, y) = (1000 * ax + (bx - ax) * i, 1000 * ay + (by - ay) * i)
    2000 < x < 5000 and 0 < y < 3000
  })

  expect shed.is_crossed(at(ax, ay), at(bx, by)) == is_ever_inside
}
