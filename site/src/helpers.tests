// What the tests of the rules share: a lot, random cranes and slow models.
import random
import ./bars { Bar, medium, slender, stout }
import ./frame { Frame, Member, Move, Refusal, pair }
import ./geometry { Area, Point }
import ./lot { Lot, Obstacle }
import ./triangle { Side }

pub const shed = Obstacle {
  kind: :house,
  area: Area { left: 12.0, right: 14.0, bottom: 0.0, top: 2.0 },
}

// The anchors are 4 m apart, so that 3-4-5 triangles put joints on whole numbers.
pub fn test_lot() -> Lot {
  Lot {
    anchors: (Point { x: 6.0, y: 1.0 }, Point { x: 10.0, y: 1.0 }),
    obstacles: [shed],
    hook: Point { x: 14.0, y: 4.4 },
    heap: [2, 3, 4, 5, 6, 8].flat_map(length => [slender(length), medium(length), stout(length)]),
  }
}

// These make a joint at (10, 4), and then one at (14, 4).
pub const mast = pair(medium(5), 0, medium(3), 1, :left)
pub const jib = pair(medium(4), 2, stout(5), 1, :left)

// The same pair, with its other bar picked first.
pub fn swapped(move: Move) -> Move {
  Move {
    first: move.second,
    second: move.first,
    side: if move.side == :left { :right } else { :left },
  }
}

type AttemptIndex = Int where 0 <= it < 18

pub data Attempt {
  first: AttemptIndex,
  on_first: AttemptIndex,
  second: AttemptIndex,
  on_second: AttemptIndex,
  side: Side,
}

// Turns generated numbers into a move that names real bars and joints.
pub fn Attempt.on(self, frame: Frame) -> Move {
  (heap, joints) = (frame.lot.heap, frame.joints.size)
  pair(
    heap[@first % heap.size],
    @on_first % joints,
    heap[@second % heap.size],
    @on_second % joints,
    @side,
  )
}

// One of the seven listed jobs.
pub type JobIndex = Int where 0 <= it < 7

pub type PairCount = Int where 1 <= it <= 8

// A crane that keeps to the rules. Most attempts are refused, so it takes many to grow a deep one.
pub fn random_crane(lot: Lot, seed: u16, most_pairs: PairCount) -> List<Move> {
  var rng = random.new(Int(seed)), frame = Frame(lot), moves = List<Move>()
  for _ in 0..400 {
    if moves.size == most_pairs { break }
    (heap, joints) = (lot.heap, frame.joints.size)
    (first, second) = (heap[rng.below(heap.size)], heap[rng.below(heap.size)])
    move = pair(first, rng.below(joints), second, rng.below(joints), Side.all[rng.below(2)])
    frame.pin(move) catch _ { continue }
    moves.push(move)
  }

  moves
}

expect random_crane(test_lot(), 1, 8).size == 8

// A slow model of a change, which shares nothing with change.stet: the bars are listed in the order
// that they were pinned, and the one at `place` is replaced or exchanged.
pub fn rebarred(crane: [Move], place: Size, replacement: Bar) -> List<Move> {
  var bars = crane.flat_map(move => [move.first.bar, move.second.bar])
  if bars.find(replacement) is some(other) {
    bars.swap(place, other)
  } else {
    bars[place] = replacement
  }

  List.filled_by(crane.size, i => {
    pair(bars[2 * i], crane[i].first.joint, bars[2 * i + 1], crane[i].second.joint, crane[i].side)
  })
}

// Pins the pairs one at a time, and gives the reason for the first that's refused.
pub fn pinned_from_scratch(lot: Lot, crane: [Move]) -> (Frame, Refusal?) {
  var frame = Frame(lot)
  for move in crane {
    frame.pin(move) catch reason { return (frame, reason) }
  }

  (frame, none)
}

// Each bar of a frame with the places of its two ends, which don't depend on any joint's letter.
pub fn steelwork(frame: Frame) -> List<(Bar, Point, Point)> {
  frame.members.map(member => (member.bar, frame.joints[member.from], frame.joints[member.to]))
}

// These name joints and bars without words.stet, so that a slip there can't move the tests too.
pub fn letter_of(joint: Size) -> Text { "ABCDEFGHIJ"[joint..joint + 1] }

pub fn name_of(member: Member) -> Text { letter_of(member.from) + letter_of(member.to) }
