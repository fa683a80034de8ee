import random
import ./bars { medium, slender, stout }
import ./catalog { jobs }
import ./frame { pair }
import ./helpers { Attempt, PairCount, pinned_from_scratch, random_crane, rebarred, swapped }
import ./odd_jobs

const shed = jobs[0]

fn crane_after_hints(job: Job, take start: List<Move>) -> List<Move> {
  var moves = start
  for _ in 0..20 {
    match hint(job, moves) {
      :pin(move) => {
        // The page panics if it's handed a pair that doesn't meet.
        expect Frame.built(job.lot, moves).check(move) succeeds
        moves.push(move)
      }
      :change(change) => expect change.make(job.lot, edit moves) succeeds
      :take_down(pairs) => {
        expect pairs > 0
        moves.truncate(moves.size - pairs)
      }
      :test_it => break
    }
  }

  moves
}

test "from a bare lot, the hints build the foreman's crane" {
  for job in jobs { expect crane_after_hints(job, []) == job.plan }
}

test "a pair from the plan counts whichever bar was picked first" {
  expect shared_count(shed.plan, [pair(medium(5), 1, medium(7), 0, :right)]) == 1
  expect shared_count(shed.plan, [pair(medium(5), 1, medium(7), 0, :left)]) == 0
}

test "a crane of the player's own is finished if it can be" {
  own = pair(slender(6), 0, medium(4), 1, :left)
  expect crane_after_hints(shed, [own]) == [own, pair(stout(8), 1, medium(5), 2, :right)]
}

test "he looks two pairs ahead" {
  own = pair(medium(8), 0, medium(5), 1, :left)
  moves = crane_after_hints(jobs[1], [own])
  expect moves.size == 3 and moves[0] == own and jobs[1].is_done_by(moves)
}

test "a crane that's too weak is mended, if one change will do it" {
  expect hint(shed, [shed.plan[0], pair(slender(8), 1, medium(4), 2, :right)])
    == :change(Change { bar: slender(8), replacement: stout(8) })
}

test "a crane that no change would finish is taken down to where it left the plan" {
  expect hint(shed, [shed.plan[0], pair(stout(8), 0, medium(4), 2, :left)]) == :take_down(1)
}

// Each place and replacement that would finish the job by the slow model, and whether a joint
// moves.
fn ways_to_mend(job: Job, crane: [Move]) -> List<(List<Move>, Bool)> {
  before = Frame.built(job.lot, crane)
  var ways = List<(List<Move>, Bool)>()
  for place in 0..before.members.size {
    for replacement in job.lot.heap {
      changed = rebarred(crane, place, replacement)
      (after, none) = pinned_from_scratch(job.lot, changed) else continue
      if job.is_done_by(changed) { ways.push((changed, after.joints != before.joints)) }
    }
  }

  ways
}

test "he hands over no change that's refused, though its first pairs would finish the job" {
  crane = [
    pair(medium(4), 0, medium(5), 1, :left),
    pair(stout(8), 1, medium(7), 2, :right),
    pair(slender(6), 0, slender(8), 3, :right),
  ]

  change = Change { bar: medium(4), replacement: medium(7) }
  expect shed.is_done_by(change.applied_to(crane)) and hint(shed, crane) is :take_down(_)
}

// One of the seven listed jobs, or else the odd job with this number.
type EarlyJob = Int where 0 <= it < 10

// Few random cranes are near the hook point, so these start from the plan.
test "on a crane that's been changed at random, he finds just what a slow search does" (
  index: EarlyJob,
  seed: u16,
) {
  set_time_limit(120s)
  job = jobs.get(index) else odd_jobs.numbered(index)
  var rng = random.new(Int(seed)), crane = copy job.plan
  for _ in 0..12 {
    changed = rebarred(crane, rng.below(2 * crane.size), job.lot.heap[rng.below(job.lot.heap.size)])
    if pinned_from_scratch(job.lot, changed).1 is none { crane = changed }
    if job.is_done_by(crane) { continue }

    ways = ways_to_mend(job, crane)
    :change(change) = hint(job, crane) else {
      expect ways.is_empty()
      return
    }

    expect ways.has((change.applied_to(crane), ways.all(way => way.1)))
  }
}

test "from any frame, following the hints finishes the job" (attempts: List<Attempt>) {
  job = jobs[1]
  var frame = Frame(job.lot), moves = List<Move>()
  for attempt in attempts {
    move = attempt.on(frame)
    frame.pin(move) catch _ { continue }
    moves.push(move)
  }

  expect job.is_done_by(crane_after_hints(job, moves))
}

test "in any job, the hints finish a crane that was begun at random" (
  index: EarlyJob,
  seed: u16,
  pairs: PairCount,
) {
  set_time_limit(120s)
  job = jobs.get(index) else odd_jobs.numbered(index)
  expect job.is_done_by(crane_after_hints(job, random_crane(job.lot, seed, pairs)))
}

// Every frame that one more pair could make.
fn grown(frame: Frame) -> List<Frame> {
  var frames = List<Frame>()
  spare = frame.spare_bars()
  for later in 1..frame.joints.size {
    for earlier in 0..later {
      for first in spare {
        for second in spare {
          for side in Side.all {
            move = pair(first, later, second, earlier, side)
            _ = frame.check(move) catch _ { continue }
            var next = copy frame
            next.pin(move)
            frames.push(next)
          }
        }
      }
    }
  }

  frames
}

// A slow search, which tries every pair wherever it would land.
fn can_finish_in(pairs: Size, job: Job, frame: Frame) -> Bool {
  if pairs > 0 {
    return grown(frame).any(next => can_finish_in(pairs - 1, job, next))
  }

  frame.hook_joint() is not none and job.load(frame) is some(report) and report.holds()
}

// One of the seven listed jobs, or of the odd jobs that follow them.
type AnyJob = Int where 0 <= it < 200

test "he leads by the fewest pairs if one or two will do, and keeps to his plan if it's as short" (
  index: AnyJob,
  seed: u16,
) {
  set_time_limit(120s)
  job = jobs.get(index) else odd_jobs.numbered(index - 6)
  var rng = random.new(Int(seed))
  own = job.plan[..rng.below(job.plan.size)].map(move => {
    if rng.below(2) == 0 { swapped(move) } else { move }
  })

  for (crane, is_his) in [(own, true), (random_crane(job.lot, seed, 1), false)] {
    (frame, given) = (Frame.built(job.lot, crane), hint(job, crane))
    if given is :change(_) { continue }
    fewest = [1, 2].first_where(pairs => can_finish_in(pairs, job, frame))
    if fewest is some(pairs) {
      :pin(move) = given else panic("he hands over no pair")
      expect can_finish_in(pairs - 1, job, Frame.built(job.lot, crane + [move]))
    }

    if is_his and (fewest is none or fewest == job.plan.size - crane.size) {
      expect given == :pin(job.plan[crane.size])
    }
  }
}

// Picking the other bar first rounds each joint differently, which mustn't tip a plan into refusal.
test "the foreman's crane works whichever bar of each pair is picked first" {
  for job in jobs + [1, 2, 3].map(number => odd_jobs.numbered(number)) {
    for swaps in 0..1 << job.plan.size {
      moves = List.filled_by(job.plan.size, i => {
        if ((swaps >> i) & 1) == 1 { swapped(job.plan[i]) } else { job.plan[i] }
      })

      expect hint(job, moves) == :test_it
    }
  }
}
