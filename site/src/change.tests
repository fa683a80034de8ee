import ./bars { medium, slender, stout }
import ./catalog { jobs }
import ./frame { pair }
import ./geometry { Point, distance }
import ./helpers { PairCount, pinned_from_scratch, random_crane, rebarred }

const piano = jobs[1]

test "a spare bar takes the old one's place, which returns to the heap" {
  var moves = copy piano.plan
  Change { bar: medium(8), replacement: medium(7) }.make(piano.lot, edit moves)
  (before, after) = (Frame.built(piano.lot, piano.plan), Frame.built(piano.lot, moves))
  expect after.is_spare(medium(8)) and not after.is_spare(medium(7))
  expect after.joints[2] == before.joints[2]
  expect distance(after.joints[3], Point { x: 8.29, y: 7.49 }) < 0.01
  expect distance(after.joints[4], Point { x: 14.63, y: 10.48 }) < 0.01
}

test "two bars of the crane exchange places, whichever is picked first" {
  (bar, replacement) = each((stout(6), medium(6)), (medium(6), stout(6)))
  var moves = copy piano.plan
  Change { bar, replacement }.make(piano.lot, edit moves)
  expect moves == [
    pair(stout(9), 0, medium(6), 1, :left),
    piano.plan[1],
    pair(stout(6), 2, slender(7), 3, :right),
  ]
}

test "a change that's refused at the last pair is refused whole" {
  change = Change { bar: stout(9), replacement: slender(4) }
  expect change.prospect(piano.lot, piano.plan).frame.pair_count() == 2
  var moves = copy piano.plan
  expect change.make(piano.lot, edit moves) fails Refusal.out_of_bounds
  expect moves == piano.plan
}

test "every change to any crane fares as that crane would if it were pinned from scratch" (
  seed: u16,
  pairs: PairCount,
) {
  set_time_limit(60s)
  job = jobs[Int(seed) % jobs.size]
  crane = random_crane(job.lot, seed, pairs)
  before = Frame.built(job.lot, crane)
  for place, member in before.members {
    for replacement in job.lot.heap.filter(bar => bar != member.bar) {
      change = Change { bar: member.bar, replacement }
      wanted = rebarred(crane, place, replacement)
      (frame, refusal) = pinned_from_scratch(job.lot, wanted)
      prospect = change.prospect(job.lot, crane)
      expect prospect.frame == frame and prospect.snag?.reason == refusal

      var moves = copy crane
      change.make(job.lot, edit moves) catch _ {}
      expect moves == if refusal is none { wanted } else { crane }

      // The foreman relies on this: an equal length moves nothing, and any other moves a joint.
      expect (frame.joints == before.joints) == (replacement.length == member.bar.length)
    }
  }
}
