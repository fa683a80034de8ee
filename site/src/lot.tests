import ./helpers { test_lot }

fn at(x: Int, y: Int) -> Point { Point { x: F64(x), y: F64(y) } }

test "a house, a tower and the wires each stop a bar, wherever they are in the list" {
  (low, tall, live_wires) = (house(2.0, 4.0, 3.0), tower(8.0, 10.0, 7.0), wires(14.0, 16.0, 9.0))
  street = Lot { ..test_lot(), obstacles: [low, tall, live_wires] }
  expect street.obstacle_between(at(1, 1), at(5, 1)) == low
  expect street.obstacle_between(at(7, 6), at(11, 6)) == tall
  expect street.obstacle_between(at(13, 14), at(17, 14)) == live_wires

  // This one passes over both roofs, and under the wires.
  expect street.obstacle_between(at(1, 8), at(17, 8)) is none
}

test "buildings stand on the street, and the wires leave no way over them" {
  expect house(2.0, 4.0, 3.0).area == Area { left: 2.0, right: 4.0, bottom: 0.0, top: 3.0 }
  expect tower(2.0, 4.0, 7.0).area == Area { left: 2.0, right: 4.0, bottom: 0.0, top: 7.0 }
  expect wires(2.0, 4.0, 9.0).area == Area { left: 2.0, right: 4.0, bottom: 9.0, top: 15.0 }
}
