import ./bars { medium, slender, stout }
import ./catalog { jobs }
import ./geometry { Area, distance }
import ./helpers { Attempt, jib, mast, random_crane, shed, swapped, test_lot }

test "each pair adds a joint, until one reaches the hook point" {
  var frame = Frame(test_lot())
  frame.pin(mast)
  expect frame.joints[2] == Point { x: 10.0, y: 4.0 }
  expect frame.hook_joint() is none
  frame.pin(jib)
  expect distance(frame.joints[3], Point { x: 14.0, y: 4.0 }) < 1e-9
  expect frame.hook_joint() == 3
  expect frame.spare_bars().size == 14
}

test "a bar has to be in the heap, and can't be used twice" {
  frame = Frame.built(test_lot(), [mast])
  expect frame.check(pair(medium(5), 0, stout(3), 2, :left)) fails Refusal.bar_unavailable
  expect frame.check(pair(stout(3), 0, stout(3), 2, :left)) fails Refusal.bar_unavailable
  expect frame.check(pair(stout(3), 0, stout(7), 2, :left)) fails Refusal.bar_unavailable
}

test "a pair needs two joints that exist" {
  frame = Frame(test_lot())
  expect frame.check(pair(stout(3), 1, slender(3), 1, :left)) fails Refusal.same_joint
  expect frame.check(pair(stout(3), 1, slender(3), 2, :left)) fails Refusal.no_such_joint
}

test "a joint needs room" {
  frame = Frame.built(test_lot(), [mast])
  expect frame.check(pair(stout(5), 0, stout(3), 1, :right)) fails Refusal.underground
  expect frame.check(pair(stout(5), 0, stout(3), 1, :left)) fails Refusal.crowded(2)
  expect frame.check(pair(stout(8), 0, slender(5), 2, :right)) fails Refusal.blocked(_)
  expect frame.lot.obstacle_between(frame.joints[1], Point { x: 15.0, y: 2.0 }) == shed

  near_edge = Frame(Lot { ..test_lot(), anchors: (Point { x: 1.0 }, Point { x: 5.0 }) })
  expect near_edge.check(pair(stout(5), 0, stout(8), 1, :left)) fails Refusal.out_of_bounds
}

test "building from a list of moves stops at the first that's refused" {
  expect Frame.built(test_lot(), [mast, mast, jib]).pair_count() == 1
}

test "whatever is tried, the joints stay apart and no bar goes missing" (attempts: List<Attempt>) {
  var frame = Frame(test_lot())
  for attempt in attempts {
    frame.pin(attempt.on(frame)) catch _ { continue }
    tip = frame.joints[frame.joints.size - 1]
    expect frame.joints.count(joint => distance(joint, tip) < 1.0 - 1e-7) == 1
    expect frame.spare_bars().size + frame.members.size == 18
  }
}

test "a joint has to be within half a meter of the hook point" {
  for (y, reaches) in [(4.49, true), (4.51, false)] {
    frame = Frame.built(Lot { ..test_lot(), hook: Point { x: 14.0, y } }, [mast, jib])
    expect (frame.hook_joint() == 3) == reaches
  }
}

// Whole-number bars often land exactly on a limit, where rounding could fall to either side.
fn expect_room(lot: Lot, base: Move, move: Move) {
  frame = Frame.built(lot, [base])
  expect frame.check(move) succeeds
  expect frame.check(swapped(move)) succeeds
}

test "a joint can be exactly at the edge of the lot" {
  // It's level with A, and 4 m to its left.
  base = pair(medium(7), 0, slender(7), 1, :left)
  expect_room(jobs[1].lot, base, pair(medium(4), 0, stout(9), 2, :left))
}

test "a joint can be exactly against a wall" {
  // It's 2 m to the left of A, as the house is.
  base = pair(stout(7), 0, slender(7), 1, :left)
  expect_room(jobs[5].lot, base, pair(medium(3), 0, stout(6), 2, :left))
}

test "a joint can be exactly a meter from another" {
  // Both of these put D a meter from A.
  (first, second) = each((medium(4), medium(5)), (medium(5), medium(4)))
  expect_room(
    jobs[1].lot,
    pair(first, 0, medium(6), 1, :left),
    pair(second, 1, slender(4), 2, :left),
  )
}

// The lot as it's seen from across the street, where every joint is rounded differently.
fn mirrored(lot: Lot) -> Lot {
  Lot {
    anchors: (across(lot.anchors.0), across(lot.anchors.1)),
    obstacles: lot.obstacles.map(obstacle => {
      area = obstacle.area
      Obstacle {
        ..obstacle,
        area: Area { ..area, left: 24.0 - area.right, right: 24.0 - area.left },
      }
    }),
    hook: across(lot.hook),
    heap: lot.heap,
  }
}

fn across(point: Point) -> Point { Point { ..point, x: 24.0 - point.x } }

fn flipped(move: Move) -> Move { Move { ..move, side: swapped(move).side } }

type Fate = refused | pinned | at_hook

fn fate(frame: Frame, move: Move) -> Fate {
  tip = frame.check(move) catch _ { return :refused }
  if frame.lot.is_at_hook(tip) { :at_hook } else { :pinned }
}

// A bar's gauge makes no difference to where it goes, so there's one pair for each two lengths.
fn pairs_on_newest(frame: Frame) -> List<Move> {
  var pairs = Map<(Int, Int, Size, Side), Move>()
  (spare, newest) = (frame.spare_bars(), frame.joints.size - 1)
  for first in spare {
    for second in spare.filter(bar => bar != first) {
      for joint in 0..newest {
        for side in Side.all {
          pairs[(first.length, second.length, joint, side)] =
            pair(first, joint, second, newest, side)
        }
      }
    }
  }

  pairs.values()
}

test "a pair's fate is the same whichever bar is picked first, and in a mirror" (seed: u16) {
  set_time_limit(120s)
  for job in jobs {
    crane = random_crane(job.lot, seed, 1 + Int(seed) % 3)
    frame = Frame.built(job.lot, crane)
    reflection = Frame.built(mirrored(job.lot), crane.map(flipped))
    expect reflection.pair_count() == crane.size
    for move in pairs_on_newest(frame) {
      expect fate(frame, swapped(move)) == fate(frame, move)
      expect fate(reflection, flipped(move)) == fate(frame, move)
    }
  }
}
