import ./geometry { cross }

const origin = Point {}

fn east(x: F64) -> Point { Point { x } }

test "bars of 5 and 3 on pins 4 apart make a right triangle, on either side" {
  expect apex(origin, 5, east(4.0), 3, :left) == Point { x: 4.0, y: 3.0 }
  expect apex(origin, 5, east(4.0), 3, :right) == Point { x: 4.0, y: -3.0 }
}

test "a pair that can't meet is refused with its gap" {
  expect misfit(6.5, 2, 3) == Misfit.too_short(1.5)
  expect misfit(4.5, 8, 3) == Misfit.too_uneven(0.5)
  expect misfit(4.5, 3, 8) == Misfit.too_uneven(0.5)
}

test "a pair that meets only in a straight line is refused, even after rounding" {
  expect apex(origin, 2, east(5.0), 3, :left) fails Misfit.flat
  expect apex(origin, 8, east(5.0), 3, :left) fails Misfit.flat
  expect apex(origin, 2, east(5.0 + 1e-12), 3, :left) fails Misfit.flat
  expect apex(origin, 2, east(4.995), 3, :left) fails Misfit.flat
  expect apex(origin, 2, east(4.98), 3, :left).y > 0.0
}

type Centimeters = Int where -1500 <= it <= 1500

test "a pair meets on the side asked for, or else misses by what its circles do" (
  x: Centimeters,
  y: Centimeters,
  first: Length,
  second: Length,
  side: Side,
) {
  pin = Point { x: F64(x) / 100.0, y: F64(y) / 100.0 }
  if squared_distance(origin, pin) < 1.0 { return }

  // At their closest, both bars lie on the line through the pins.
  span = pin.x.hypot(pin.y)
  ends = [span - F64(second), span + F64(second)]
  closest = ends.map(end => (end.abs() - F64(first)).abs()).min() else panic("there are two")
  tip = apex(origin, first, pin, second, side) catch reason {
    match reason {
      :too_short(gap) | :too_uneven(gap) => expect gap.is_near(closest, 1e-9)
      :flat => expect closest <= 0.01
    }

    return
  }

  expect distance(origin, tip).is_near(F64(first), 1e-9)
  expect distance(pin, tip).is_near(F64(second), 1e-9)
  expect (cross(pin, tip) > 0.0) == (side == :left)
}
