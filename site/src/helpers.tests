import ./bars { medium, slender, stout }
import ./frame { Frame, Move, pair }
import ./geometry { Area, Point }
import ./lot { Lot, Obstacle }
import ./triangle { Side }

pub const shed = Obstacle {
  kind: :house,
  area: Area { left: 12.0, right: 14.0, bottom: 0.0, top: 2.0 },
}

// The anchors are 4 m apart, so that 3-4-5 triangles put joints on whole numbers.
pub fn test_lot() -> Lot {
  Lot {
    anchors: (Point { x: 6.0, y: 1.0 }, Point { x: 10.0, y: 1.0 }),
    obstacles: [shed],
    hook: Point { x: 14.0, y: 4.4 },
    heap: [2, 3, 4, 5, 6, 8].flat_map(length => [slender(length), medium(length), stout(length)]),
  }
}

// These make a joint at (10, 4), and then one at (14, 4).
pub const mast = pair(medium(5), 0, medium(3), 1, :left)
pub const jib = pair(medium(4), 2, stout(5), 1, :left)

type Choice = Int where 0 <= it < 18
pub data Attempt { first: Choice, on_first: Choice, second: Choice, on_second: Choice, side: Side }

// Turns generated numbers into a move that names real bars and joints.
pub fn Attempt.on(self, frame: Frame) -> Move {
  (heap, joints) = (frame.lot.heap, frame.joints.size)
  pair(
    heap[@first % heap.size],
    @on_first % joints,
    heap[@second % heap.size],
    @on_second % joints,
    @side,
  )
}
