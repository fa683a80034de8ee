// The foreman, who gives hints. He'd rather change a bar than add pairs, and add pairs than take
// any down.
import ./bars { Bar }
import ./change { Change }
import ./frame { Arm, Frame, Move }
import ./geometry { distance, leeway }
import ./job { Job }
import ./lot { hook_radius }
import ./triangle { Side }

pub type Hint = change(Change) | pin(Move) | take_down(pairs: Size) | test_it

// The first bar is in the crane, and the second is any other.
spec fn can_be_picked(change: Change, frame: Frame) -> Bool {
  (any member in frame.members { member.bar == change.bar })
    and frame.lot.heap.has(change.replacement)
    and change.replacement != change.bar
}

// The player could make this change, and the crane would then finish the job.
spec fn mends(change: Change, job: Job, moves: [Move]) -> Bool {
  can_be_picked(change, Frame.built(job.lot, moves))
    and change.is_allowed(job.lot, moves)
    and job.is_done_by(change.applied_to(moves))
}

pub fn hint(job: Job, moves: [Move]) -> Hint {
  // He approves just the cranes that finish the job, and takes down no more than there is.
  claim (result == :test_it) == job.is_done_by(moves)
  claim if result is :take_down(pairs) { pairs <= moves.size }

  // His change finishes the job. He never misses one that would, or one that keeps every length.
  claim if result is :change(chosen) { mends(chosen, job, moves) }
  claim every other: Change {
    if mends(other, job, moves) and not job.is_done_by(moves) {
      result is :change(chosen) and (chosen.keeps_lengths() or not other.keeps_lengths())
    }
  }

  if job.is_done_by(moves) { return :test_it }
  if change_to_finish(job, moves) is some(change) { return :change(change) }

  // He adds the fewest pairs that he can. His own plan is listed first, so it wins a tie.
  ways = [way_by_plan(job, moves), way_by_search(job, moves)].filter_map(way => way)
  if ways.min_by(way => way.pairs) is some(way) { return :pin(way.next) }

  :take_down(moves.size - shared_count(job.plan, moves))
}

// A change moves no joint just when its two bars have the same length.
fn change_to_finish(job: Job, moves: [Move]) -> Change? {
  claim if result is some(chosen) { mends(chosen, job, moves) }
  claim every other: Change {
    if mends(other, job, moves) {
      result is some(chosen) and (chosen.keeps_lengths() or not other.keeps_lengths())
    }
  }

  mending =
    changes_to(Frame.built(job.lot, moves)).filter(change => finishes_after(change, job, moves))
  mending.first_where(change => change.bar.length == change.replacement.length)
    else return mending.first()
}

fn changes_to(frame: Frame) -> List<Change> {
  claim every change: Change { result.has(change) == can_be_picked(change, frame) }

  frame.members.flat_map(member => {
    frame.lot.heap
      .filter(bar => bar != member.bar)
      .map(bar => Change { bar: member.bar, replacement: bar })
  })
}

// A change that's refused doesn't count, even if the pairs before its snag would finish the job.
fn finishes_after(change: Change, job: Job, moves: [Move]) -> Bool {
  change.prospect(job.lot, moves).snag is none and job.is_done_by(change.applied_to(moves))
}

// This many more pairs would finish the job, starting with `next`.
data Way { next: Move, pairs: Size }

// The rest of his plan, if the crane so far is his own.
fn way_by_plan(job: Job, moves: [Move]) -> Way? {
  if shared_count(job.plan, moves) < moves.size { return none }
  Way { next: try job.plan.get(moves.size), pairs: job.plan.size - moves.size }
}

// How many moves the two lists have in common before they part.
fn shared_count(plan: [Move], moves: [Move]) -> Size {
  var count: Size = 0
  while count < min(plan.size, moves.size) and are_alike(plan[count], moves[count]) { count += 1 }
  count
}

// A pair is the same whichever of its bars was picked first, though left and right change places.
fn are_alike(a: Move, b: Move) -> Bool {
  a == b or (a.first == b.second and a.second == b.first and a.side != b.side)
}

// A way to finish the job in one more pair, or else in two.
fn way_by_search(job: Job, moves: [Move]) -> Way? {
  frame = Frame.built(job.lot, moves)
  if frame.hook_joint() is not none { return none }
  if finishing_move(frame, job) is some(next) { return Way { next, pairs: 1 } }
  first = try moves_from(arms(frame)).first_where(move => {
    with_pair(frame, move) is some(next) and finishing_move(next, job) is not none
  })

  Way { next: first, pairs: 2 }
}

fn finishing_move(frame: Frame, job: Job) -> Move? {
  reaching = arms(frame).filter(arm => reaches_hook(frame, arm.bar, arm.joint))
  moves_from(reaching).first_where(move => {
    with_pair(frame, move) is some(next)
      and job.load(next) is some(report)
      and report.finishes(next)
  })
}

fn reaches_hook(frame: Frame, bar: Bar, joint: Size) -> Bool {
  miss = distance(frame.joints[joint], frame.lot.hook) - F64(bar.length)
  miss.abs() <= hook_radius + leeway
}

fn arms(frame: Frame) -> List<Arm> {
  frame.spare_bars().flat_map(bar => List.filled_by(frame.joints.size, joint => Arm { bar, joint }))
}

fn moves_from(arms: [Arm]) -> List<Move> {
  var moves = List<Move>()
  for first in arms {
    for second in arms {
      if first.joint >= second.joint or first.bar == second.bar { continue }
      for side in Side.all { moves.push(Move { first, second, side }) }
    }
  }

  moves
}

// The frame with one more pair, unless that pair is refused.
fn with_pair(frame: Frame, move: Move) -> Frame? {
  var next = copy frame
  next.pin(move) catch _ { return none }
  next
}
